package remit

import (
	"encoding/json"
	"os"
	"slices"
	"testing"
)

// The positions of the sample providers that can deliver the sample request.
const corniche, dhow, himal = 0, 1, 2

// sample returns the request and the providers that README.md tries. They are sent on a Thursday.
func sample(t *testing.T) (Request, []Provider) {
	var all []Provider
	if err := json.Unmarshal(must(os.ReadFile("../providers.json")), &all); err != nil {
		t.Fatal(err)
	}
	return Request{Need: rupees("50000"), Sent: january(7), Due: january(10)}, all
}

func TestACheaperQuoteIsLateIfTheFamilyCannotGetThereAndBack(t *testing.T) {
	request, all := sample(t)
	all[corniche].Tariff.Rate = must(ParseRate("37.5"))
	all[corniche].Schedule.TripDays = 2

	type summary struct {
		provider int
		amount   int64
		dates    Timeline
		daysLate int
	}
	want := []summary{
		{himal, 1393, Timeline{january(7), january(9), january(10), january(10)}, 0},
		// They get there on Saturday the 9th, when it's closed.
		{corniche, 1369, Timeline{january(7), january(7), january(10), january(12)}, 2},
		{dhow, 1369, Timeline{january(7), january(11), january(12), january(13)}, 3},
	}
	var got []summary
	for _, q := range must(Compare(request, all)).Quotes {
		got = append(got, summary{q.Provider, q.Amount, q.Timeline, q.DaysLate})
	}
	if !slices.Equal(got, want) {
		t.Errorf("got %+v", got)
	}
}
