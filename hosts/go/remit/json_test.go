package remit

import (
	"encoding/json"
	"math/rand/v2"
	"reflect"
	"strings"
	"testing"
)

// A service is likely to present a quote by passing it on as JSON.
func TestAQuoteIsWrittenAsJSONWithTheSameFigures(t *testing.T) {
	want := `{"Provider":0,"Amount":1401,"FlatFee":20.00,"PercentFee":3.51,"Exchanged":1377.49,"Rate":36.542500,` +
		`"Converted":50336.92,"Rounding":6.92,"Payout":50330.00,"PickupFee":100.00,"TripCost":350.00,` +
		`"Delivered":49880.00,"Surplus":5.00,"Accepted":"2027-01-10","Ready":"2027-01-12",` +
		`"Collected":"2027-01-13","Arrives":"2027-01-14","DaysLate":2}`
	if got := must(json.Marshal(quoteFor(providers()[0].Schedule))); string(got) != want {
		t.Errorf("got %s", got)
	}
}

func TestProvidersAreReadBackFromJSONUnchanged(t *testing.T) {
	for seed := range uint64(100) {
		_, want := randomMarket(rand.New(rand.NewPCG(seed, 0)))
		var got []Provider
		if err := json.Unmarshal(must(json.Marshal(want)), &got); err != nil || !reflect.DeepEqual(got, want) {
			t.Fatalf("seed %d: got %+v, %v", seed, got, err)
		}
	}
}

func TestACostOrAHolidayIsNotDroppedInReading(t *testing.T) {
	for text, want := range map[string]string{
		`{"Tariff": {"trip_cost": 350}}`:               `unknown field "trip_cost"`,
		`{"Tariff": {"TripCost": 350, "TripCost": 0}}`: `"TripCost" is given twice`,

		`{"Schedule": {"PickupDays": {"Holidays": ["2027-01-07"], "Holidays": ["2027-10-10"]}}}`: `"Holidays" is given twice`,
	} {
		var provider Provider
		if err := json.Unmarshal([]byte(text), &provider); err == nil || !strings.Contains(err.Error(), want) {
			t.Errorf("%s: got %v", text, err)
		}
	}
}
