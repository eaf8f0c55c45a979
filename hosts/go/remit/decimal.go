package remit

import (
	"fmt"
	"regexp"
	"strconv"
	"strings"
)

// Decimal is an exact number of one unit. It's a struct so that a bare 500 can't be passed where it
// might mean either rupees or paisa. In JSON it's a number, and never goes through a float.
type Decimal[U unit] struct{ units int64 }

type (
	Riyals  = Decimal[riyal]   // Qatari riyals, to 2 places.
	Rupees  = Decimal[rupee]   // Nepalese rupees, to 2 places.
	Percent = Decimal[percent] // A percentage, to 2 places.
	Rate    = Decimal[rate]    // The rupees that one riyal buys, to 6 places.
)

type (
	unit    interface{ places() int }
	riyal   struct{}
	rupee   struct{}
	percent struct{}
	rate    struct{}
)

func (riyal) places() int   { return 2 }
func (rupee) places() int   { return 2 }
func (percent) places() int { return 2 }
func (rate) places() int    { return 6 }

// These read a text such as "36.5425". They fail where they would have to round.

func ParseRiyals(text string) (Riyals, error)   { return parse[riyal](text) }
func ParseRupees(text string) (Rupees, error)   { return parse[rupee](text) }
func ParsePercent(text string) (Percent, error) { return parse[percent](text) }
func ParseRate(text string) (Rate, error)       { return parse[rate](text) }

var decimalText = regexp.MustCompile(`^([0-9]+)(?:\.([0-9]+))?$`)

func parse[U unit](text string) (Decimal[U], error) {
	var u U
	parts := decimalText.FindStringSubmatch(text)
	if parts == nil {
		return Decimal[U]{}, fmt.Errorf("%q isn't a number such as 12 or 12.50", text)
	}
	fraction := strings.TrimRight(parts[2], "0")
	if len(fraction) > u.places() {
		return Decimal[U]{}, fmt.Errorf("%q has more than %d decimal places", text, u.places())
	}
	padding := strings.Repeat("0", u.places()-len(fraction))
	units, err := strconv.ParseInt(parts[1]+fraction+padding, 10, 64)
	if err != nil {
		return Decimal[U]{}, fmt.Errorf("%q is too large", text)
	}
	return Decimal[U]{units}, nil
}

// Units returns the count of its last decimal place, such as paisa, by which to compare or add.
func (d Decimal[U]) Units() int64 { return d.units }

// String returns it with all of its decimal places. A Decimal is never negative.
func (d Decimal[U]) String() string {
	var u U
	digits := fmt.Sprintf("%0*d", u.places()+1, d.units)
	point := len(digits) - u.places()
	return digits[:point] + "." + digits[point:]
}

func (d Decimal[U]) MarshalJSON() ([]byte, error) { return []byte(d.String()), nil }

func (d *Decimal[U]) UnmarshalJSON(text []byte) (err error) {
	*d, err = parse[U](string(text))
	return err
}
