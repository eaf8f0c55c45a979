// Quotes prints the ways to get a sum of rupees to a family by a certain day, best first.
package main

import (
	"bytes"
	"encoding/json"
	"errors"
	"fmt"
	"io"
	"os"
	"strconv"

	"remit/remit"
)

func main() {
	if err := run(os.Args[1:], os.Stdout); err != nil {
		fmt.Fprintln(os.Stderr, "quotes:", err)
		os.Exit(1)
	}
}

func run(args []string, out io.Writer) error {
	request, providers, err := readArguments(args)
	if err != nil {
		return err
	}
	comparison, err := remit.Compare(request, providers)
	if err != nil {
		return err
	}
	var page bytes.Buffer
	printComparison(&page, request, providers, comparison)
	_, err = page.WriteTo(out)
	return err
}

// readArguments gives every argument's mistake in its error, and not just the first.
func readArguments(args []string) (remit.Request, []remit.Provider, error) {
	if len(args) != 4 && len(args) != 5 {
		return remit.Request{}, nil, errors.New("usage: quotes PROVIDERS.json RUPEES SEND-DATE DUE-DATE [MAX-TRANSFERS]")
	}
	providers, providersErr := readProviders(args[0])
	need, needErr := remit.ParseRupees(args[1])
	sent, sentErr := remit.ParseDate(args[2])
	due, dueErr := remit.ParseDate(args[3])
	most, mostErr := parseMaxTransfers(args[4:])
	request := remit.Request{Need: need, Sent: sent, Due: due, MaxTransfers: most}
	return request, providers, errors.Join(providersErr, needErr, sentErr, dueErr, mostErr)
}

// parseMaxTransfers reads the optional argument. The library checks its range.
func parseMaxTransfers(optional []string) (int, error) {
	if len(optional) == 0 {
		return 1, nil
	}
	most, err := strconv.Atoi(optional[0])
	if err != nil {
		return 0, fmt.Errorf("%q isn't a number of transfers such as 2", optional[0])
	}
	return most, nil
}

func readProviders(path string) ([]remit.Provider, error) {
	text, err := os.ReadFile(path)
	if err != nil {
		return nil, err
	}

	decoder := json.NewDecoder(bytes.NewReader(text))
	var providers []remit.Provider
	if err := decoder.Decode(&providers); err != nil {
		return nil, fmt.Errorf("%s: %w", path, err)
	}
	if _, err := decoder.Token(); err != io.EOF {
		return nil, fmt.Errorf("%s: there is more after the list of providers", path)
	}
	return providers, nil
}

func printComparison(page *bytes.Buffer, request remit.Request, providers []remit.Provider, comparison remit.Comparison) {
	fmt.Fprintf(page, "NPR %v by %v, sent on %v\n", request.Need, request.Due, request.Sent)
	for i, quote := range comparison.Quotes {
		printQuote(page, i+1, providers[quote.Provider].Name, quote, request.Sent)
	}
	for _, leftOut := range comparison.Unavailable {
		fmt.Fprintf(page, "\nNo quote from %s: %s\n", providers[leftOut.Provider].Name, leftOut.Reason)
	}
}

// printQuote lays out a whole quote: its heading, its transfers and any warning.
func printQuote(page *bytes.Buffer, rank int, name string, q remit.Quote, sent remit.Date) {
	fmt.Fprintf(page, "\n%d. %s\n", rank, name)

	if len(q.Transfers) == 1 {
		fmt.Fprintf(page, "   Hand over QAR %d. Arrives %v, %s.\n", q.Amount, q.Arrives, verdict(q.DaysLate))
		printExchange(page, "   ", q.Transfers[0])
		fmt.Fprintf(page, "   NPR %v - %v pickup fee - %v trip = NPR %v at home (%v over)\n",
			q.Payout, q.PickupFee, q.TripCost, q.Delivered, q.Surplus)
		fmt.Fprintf(page, "   Accepted %v, ready %v, collected %v\n", q.Accepted, q.Ready, q.Collected)
	} else {
		fmt.Fprintf(page, "   QAR %d in all, in %d separate transfers. Arrives %v, %s.\n",
			q.Amount, len(q.Transfers), q.Arrives, verdict(q.DaysLate))
		for i, t := range q.Transfers {
			fmt.Fprintf(page, "   Transfer %d: hand over QAR %d on %v\n", i+1, t.Amount, t.Accepted)
			printExchange(page, "      ", t)
			fmt.Fprintf(page, "      Ready %v, with a pickup fee of NPR %v\n", t.Ready, t.PickupFee)
		}
		fmt.Fprintf(page, "   NPR %v in all - %v pickup fees - %v trip = NPR %v at home (%v over)\n",
			q.Payout, q.PickupFee, q.TripCost, q.Delivered, q.Surplus)
		fmt.Fprintf(page, "   Collect them together on %v\n", q.Collected)
	}

	if last := q.Transfers[len(q.Transfers)-1]; last.Accepted != sent {
		fmt.Fprintf(page, "   This assumes that the rate is still %v on %v. Check it before you pay.\n", q.Rate, last.Accepted)
	}
}

func verdict(daysLate int) string {
	switch daysLate {
	case 0:
		return "in time"
	case 1:
		return "1 DAY LATE"
	default:
		return fmt.Sprintf("%d DAYS LATE", daysLate)
	}
}

// printExchange shows how one transfer's amount becomes its payout.
func printExchange(page *bytes.Buffer, indent string, t remit.Transfer) {
	fmt.Fprintf(page, "%sQAR %d - %v flat fee - %v percentage fee = QAR %v, at %v\n",
		indent, t.Amount, t.FlatFee, t.PercentFee, t.Exchanged, t.Rate)
	fmt.Fprintf(page, "%sNPR %v - %v rounding = NPR %v paid out\n", indent, t.Converted, t.Rounding, t.Payout)
}
