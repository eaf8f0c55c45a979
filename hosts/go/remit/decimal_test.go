package remit

import "testing"

func TestDecimalsAreReadExactly(t *testing.T) {
	for text, want := range map[string]string{
		"0": "0.00", "0.05": "0.05", "12": "12.00", "12.5": "12.50", "0.290000": "0.29",
		"92233720368547758.07": "92233720368547758.07",
	} {
		if got, err := ParseRupees(text); err != nil || got.String() != want {
			t.Errorf("%s: got %v, %v", text, got, err)
		}
	}
	if got, err := ParseRate("36.5425"); err != nil || got.Units() != 36_542_500 {
		t.Errorf("got %v, %v", got, err)
	}
}

func TestDecimalsAreNeverRoundedOrGuessed(t *testing.T) {
	for _, text := range []string{"", "1.005", "-1", "1,000", "1e3", "1.", " 1", "92233720368547758.08"} {
		if got, err := ParseRupees(text); err == nil {
			t.Errorf("%q: got %v", text, got)
		}
	}
}
