package remit

import (
	"cmp"
	"fmt"
)

// InvalidProvider is the error for a provider whose terms break a rule, such as a rate of zero. A
// caller can leave that provider out, and compare the others.
type InvalidProvider struct {
	Provider int // The provider's position in the caller's list.
	Name     string
	Err      error
}

func (e *InvalidProvider) Error() string {
	return fmt.Sprintf("invalid provider %d (%q): %v", e.Provider, e.Name, e.Err)
}

// blame finds whose mistake made a comparison fail. The library says which rule was broken but not by
// what, so this tries the request by itself, and then with each provider.
func blame(request Request, providers []Provider, failure error) error {
	if _, err := askLibrary(request, nil); err != nil {
		return fmt.Errorf("invalid request: %w", explainRequest(request, err))
	}
	for i, provider := range providers {
		if _, err := askLibrary(request, providers[i:i+1]); err != nil {
			return &InvalidProvider{Provider: i, Name: provider.Name, Err: explainProvider(provider, err)}
		}
	}
	return failure
}

// These two choose the words for a part that has been refused, and the first that applies wins. The
// library's own words for a refused year give neither the date nor its calendar.

func explainRequest(request Request, refusal error) error {
	return cmp.Or(lastWrongCalendar(request.Sent, request.Due), refusal)
}

func explainProvider(provider Provider, refusal error) error {
	schedule := provider.Schedule
	return cmp.Or(
		schedule.checkWeekdays(),
		lastWrongCalendar(schedule.PickupDays.Holidays...),
		lastWrongCalendar(schedule.BusinessDays.Holidays...),
		refusal,
	)
}

// lastWrongCalendar explains the last of the dates that is in a refused year, or returns nil if none is.
func lastWrongCalendar(dates ...Date) (last error) {
	for _, date := range dates {
		if err := wrongCalendar(date, date.Year); err != nil {
			last = err
		}
	}
	return last
}
