package remit

import (
	"encoding/json"
	"fmt"
	"math/rand/v2"
	"os"
	"reflect"
	"slices"
	"strings"
	"testing"
)

// A service is likely to present a quote by passing it on as JSON.
func TestAQuoteIsWrittenAsJSONWithTheSameFigures(t *testing.T) {
	want := `{"Provider":0,"Amount":1401,"FlatFee":20.00,"PercentFee":3.51,"Exchanged":1377.49,"Rate":36.542500,` +
		`"Converted":50336.92,"Rounding":6.92,"Payout":50330.00,"PickupFee":100.00,"TripCost":350.00,` +
		`"Delivered":49880.00,"Surplus":5.00,"Accepted":"2027-01-10","Ready":"2027-01-12",` +
		`"Collected":"2027-01-13","Arrives":"2027-01-14","DaysLate":2,` +
		`"Transfers":[{"Amount":1401,"FlatFee":20.00,"PercentFee":3.51,"Exchanged":1377.49,"Rate":36.542500,` +
		`"Converted":50336.92,"Rounding":6.92,"Payout":50330.00,"PickupFee":100.00,` +
		`"Accepted":"2027-01-10","Ready":"2027-01-12"}]}`
	if got := must(json.Marshal(quoteFor(mixedProviders()[0].Schedule))); string(got) != want {
		t.Errorf("got %s", got)
	}
}

func TestAnEmptyListOfAComparisonIsWrittenAsNull(t *testing.T) {
	request, all := sample(t)
	for want, providers := range map[string][]Provider{
		`{"Quotes":null,"Unavailable":[{"Provider":0,"Reason":"no amount within its limits delivers enough"}]}`: {all[pocket]},

		`{"Quotes":null,"Unavailable":null}`: nil,
	} {
		if got := must(json.Marshal(must(Compare(request, providers)))); string(got) != want {
			t.Errorf("got %s", got)
		}
	}
}

func TestProvidersAreReadBackFromJSONUnchanged(t *testing.T) {
	for seed := range uint64(100) {
		_, want := randomMarket(rand.New(rand.NewPCG(seed, 0)))
		var got []Provider
		if err := json.Unmarshal(must(json.Marshal(want)), &got); err != nil || !reflect.DeepEqual(got, want) {
			t.Fatalf("seed %d: got %+v, %v", seed, got, err)
		}
	}
}

func TestACostOrAHolidayIsNotDroppedInReading(t *testing.T) {
	for text, want := range map[string]string{
		`{"Tariff": {"trip_cost": 350}}`:               `unknown field "trip_cost"`,
		`{"Tariff": {"TripCost": 350, "TripCost": 0}}`: `"TripCost" is given twice`,

		`{"Schedule": {"PickupDays": {"Holidays": ["2027-01-07"], "Holidays": ["2027-10-10"]}}}`: `"Holidays" is given twice`,
	} {
		var provider Provider
		if err := json.Unmarshal([]byte(text), &provider); !mentions(err, want) {
			t.Errorf("%s: got %v", text, err)
		}
	}
}

// eachOfTheTerms calls try with generated providers, and with each part of them that is written as
// a JSON object, since a service may read a tariff or a calendar by itself.
func eachOfTheTerms(try func(terms any, text string)) {
	var visit func(value reflect.Value)
	visit = func(value reflect.Value) {
		switch text := string(must(json.Marshal(value.Interface()))); text[0] {
		case '{':
			try(value.Interface(), text)
			for i := range value.NumField() {
				visit(value.Field(i))
			}
		case '[':
			for i := range value.Len() {
				visit(value.Index(i))
			}
		}
	}
	for seed := range uint64(20) {
		r := rand.New(rand.NewPCG(seed, 0))
		schedule := randomSchedule(r, january(7))
		visit(reflect.ValueOf(Provider{fmt.Sprint("provider ", seed), randomTariff(r), schedule}))
	}
}

// A span is where one value is in some JSON. It has no name if it's an item of a list.
type span struct {
	name       string
	start, end int
}

// spansIn finds every value inside text, at any depth.
func spansIn(text string) (spans []span) {
	decoder := json.NewDecoder(strings.NewReader(text))
	opening := must(decoder.Token())
	for decoder.More() {
		var name string
		if opening == json.Delim('{') {
			name = must(decoder.Token()).(string)
		}
		var value json.RawMessage
		must(0, decoder.Decode(&value))
		end := int(decoder.InputOffset())
		start := end - len(value)
		spans = append(spans, span{name, start, end})
		for _, inner := range spansIn(string(value)) {
			spans = append(spans, span{inner.name, start + inner.start, start + inner.end})
		}
	}
	return spans
}

// readLike reads text into a new value that has the same type as terms.
func readLike(terms any, text string) (any, error) {
	read := reflect.New(reflect.TypeOf(terms))
	err := json.Unmarshal([]byte(text), read.Interface())
	return read.Elem().Interface(), err
}

func TestEachFieldThatIsGivenIsEitherUsedOrRefused(t *testing.T) {
	eachOfTheTerms(func(terms any, text string) {
		for _, field := range spansIn(text) {
			if field.name == "" {
				continue
			}
			rewritten := func(names ...string) string {
				var fields []string
				for _, name := range names {
					fields = append(fields, `"`+name+`":`+text[field.start:field.end])
				}
				return text[:field.start-len(`"`+field.name+`":`)] + strings.Join(fields, ",") + text[field.end:]
			}
			name, lower := field.name, strings.ToLower(field.name)
			for _, clear := range []string{rewritten(name), rewritten(lower)} {
				if got, err := readLike(terms, clear); err != nil || !reflect.DeepEqual(got, terms) {
					t.Fatalf("%s: got %+v, %v", clear, got, err)
				}
			}
			for _, unclear := range []string{rewritten(name + "s"), rewritten(name, name), rewritten(lower, name)} {
				if _, err := readLike(terms, unclear); err == nil {
					t.Fatalf("a %T was read with %s misspelled or repeated: %s", terms, name, unclear)
				}
			}
		}
	})
}

func TestAProviderDoesNotGetAnothersTermsWhenTheListIsReadAgain(t *testing.T) {
	const town = `{"Name": "Town", "Tariff": {"TripCost": 350}, "Schedule": {"TripDays": 2}}`
	const wallet = `{"Name": "Wallet", "Tariff": {"MaxPayout": 25000}}`
	var all []Provider
	must(0, json.Unmarshal([]byte("["+town+","+wallet+"]"), &all))
	want := []Provider{all[1], all[0]}
	must(0, json.Unmarshal([]byte("["+wallet+","+town+"]"), &all))
	if !reflect.DeepEqual(all, want) {
		t.Errorf("got %s", must(json.Marshal(all)))
	}
}

// A copy of the old terms shares their lists, and may be in use for a comparison.
func TestWhatIsReadDoesNotDependOnOrDisturbWhatWasThere(t *testing.T) {
	eachOfTheTerms(func(old any, oldText string) {
		texts := []string{"{}"}
		for _, field := range spansIn(oldText) {
			texts = append(texts, fmt.Sprintf(`{%q: {}}`, field.name), fmt.Sprintf(`{%q: 7}`, field.name),
				fmt.Sprintf(`{%q: [{}]}`, field.name), fmt.Sprintf(`{%q: [3]}`, field.name))
		}
		for _, text := range texts {
			want, err := readLike(old, text)
			if err != nil {
				want = old // A text that is refused changes nothing.
			}
			reused := reflect.New(reflect.TypeOf(old))
			reused.Elem().Set(reflect.ValueOf(old))
			_ = json.Unmarshal([]byte(text), reused.Interface())
			if got := reused.Elem().Interface(); !reflect.DeepEqual(got, want) {
				t.Fatalf("reading %s over an old %T gave %+v", text, old, got)
			}
			if now := string(must(json.Marshal(old))); now != oldText {
				t.Fatalf("reading %s changed a copy of the old terms to %s", text, now)
			}
		}
	})
}

func TestANullIsNotReadAsSundayOrAsNoDays(t *testing.T) {
	for _, text := range []string{
		`{"Schedule": {"PickupDays": {"Weekend": [null]}}}`,
		`{"Schedule": {"ProcessingDays": null}}`,
		`{"Schedule": {"TransfersPerDay": null}}`,
		`{"Schedule": null}`,
	} {
		var provider Provider
		if err := json.Unmarshal([]byte(text), &provider); !mentions(err, "null") {
			t.Errorf("%s: got %+v, %v", text, provider.Schedule, err)
		}
	}
}

func TestANullIsOnlyAcceptedForAListALimitOrAName(t *testing.T) {
	mayBeNull := map[string]bool{"Bands": true, "Weekend": true, "Holidays": true, "MaxPayout": true, "Name": true}
	eachOfTheTerms(func(terms any, text string) {
		for _, value := range append(spansIn(text), span{end: len(text)}) {
			edited := text[:value.start] + " null " + text[value.end:]
			if _, err := readLike(terms, edited); (err == nil) != mayBeNull[value.name] {
				t.Fatalf("got %v for a %T with a null: %s", err, terms, edited)
			}
		}
	})
}

func TestAnErrorInReadingASampleProviderSaysWhoseItIs(t *testing.T) {
	_, all := sample(t)
	text := string(must(os.ReadFile("../providers.json")))
	for _, c := range []struct {
		provider       int
		good, bad, why string
	}{
		{himal, `"Rate": 36.3,`, `"Rate": 36.300000000000004,`, `Tariff: Rate: "36.300000000000004" has more than 6 decimal places`},
		{dhow, `"TripCost": 600`, `"TripCost": -5`, `Tariff: TripCost: "-5" isn't a number such as 12 or 12.50`},
		{corniche, "2027-01-11", "2027-02-30", `Schedule: PickupDays: Holidays: "2027-02-30" isn't a date such as 2027-01-31`},
		{corniche, "2027-01-11", "2083-03-32", `Schedule: PickupDays: Holidays: "2083-03-32" is refused: ` +
			`dates must be Gregorian and before 2070, and not in Bikram Sambat`},
		{corniche, "2027-01-11", "1448-02-30", `Schedule: PickupDays: Holidays: "1448-02-30" is refused: ` +
			`dates must be Gregorian and from 2000 on, and not in the Hijri calendar`},
		{pocket, `"Rate": 36.8`, `"Fee": 1, "Rate": 36.8`, `Tariff: unknown field "Fee"`},
	} {
		name := `"` + all[c.provider].Name + `"`
		nameFirst := strings.Replace(text, c.good, c.bad, 1)
		before, after, _ := strings.Cut(nameFirst, `"Name": `+name+",")
		nameLast := before + strings.Replace(after, "\n  }", `, "Name": `+name+"}", 1)
		for spoiled, want := range map[string]string{
			nameFirst:      "provider " + name + ": " + c.why,
			nameLast:       "provider " + name + ": " + c.why,
			before + after: c.why,
		} {
			if _, err := readLike(all, spoiled); err == nil || err.Error() != want {
				t.Errorf("got %v, want %s", err, want)
			}
		}
	}
}

// spoiled returns a field with each value in it replaced, followed by an unknown field, or repeated.
func spoiled(field string) (all []string) {
	text := "{" + field + "}"
	for _, s := range spansIn(text) {
		value := text[s.start:s.end]
		bad := []string{"null", "-5", "1.23456789", `"2027-02-30"`, "[true]", `{"Name": "Other"}`}
		if s.name != "" {
			bad = append(bad, value+`, "Fee": 1`, fmt.Sprintf("%s, %q: %s", value, s.name, value))
		}
		for _, instead := range bad {
			all = append(all, text[1:s.start]+instead+text[s.end:len(text)-1])
		}
	}
	return all
}

func TestAnyErrorInReadingAProviderAddsItsNameWhereverThatComes(t *testing.T) {
	read := func(fields []string) error {
		_, err := readLike([]Provider{}, `[{"Name": "Before"}, {`+strings.Join(fields, ",")+`}, {"Name": "After"}]`)
		return err
	}
	refused := 0
	for seed := range uint64(10) {
		r := rand.New(rand.NewPCG(seed, 0))
		valid := []string{
			`"Tariff":` + string(must(json.Marshal(randomTariff(r)))),
			`"Schedule":` + string(must(json.Marshal(randomSchedule(r, january(7))))),
		}
		for i := range valid {
			for _, field := range spoiled(valid[i]) {
				fields := slices.Clone(valid)
				fields[i] = field
				nameless := read(fields)
				if nameless == nil {
					continue
				}
				refused++
				name := oneOf(r, "Himal Express", "हिमाल", `"Fast" & 100% safe`, "Two\nlines")
				given := fmt.Sprintf("%q:%s", oneOf(r, "Name", "name", "NAME"), must(json.Marshal(name)))
				fields = slices.Insert(fields, r.IntN(3), given)
				if err, want := read(fields), fmt.Sprintf("provider %q: %v", name, nameless); fmt.Sprint(err) != want {
					t.Fatalf("%s\ngot  %v\nwant %s", fields, err, want)
				}
			}
		}
	}
	if refused < 1000 {
		t.Errorf("only %d were refused", refused)
	}
}

// Two providers that have run together have two names, and reading stops within or just after the first.
func TestAnErrorGivesTheFirstNameThatCanBeRead(t *testing.T) {
	for text, want := range map[string]string{
		`{"Name": "A", "Tariff": null, "Name": "B"}`: `provider "A": Tariff: this can't be null`,
		`{"Name": "A", "name": ""}`:                  `provider "A": the field "name" is given twice`,
		`{"Name": "A", "Name": 7}`:                   `provider "A": the field "Name" is given twice`,
		`{"Fee": 1, "Name": 7, "Name": "B"}`:         `provider "B": unknown field "Fee"`,
		`{"Fee": 1, "Name": 7}`:                      `unknown field "Fee"`,
		`{"Fee": 1, "Name": null}`:                   `unknown field "Fee"`,
		`["Name", "A"]`:                              `a remit.Provider has to be a JSON object`,
	} {
		if _, err := readLike(Provider{}, text); fmt.Sprint(err) != want {
			t.Errorf("%s: got %v", text, err)
		}
	}
}

func TestAStepIsReadOnlyAsAWholeNumber(t *testing.T) {
	for _, step := range []string{`null`, `2.5`, `"10"`, `10, "AmountStep": 1`} {
		var provider Provider
		err := json.Unmarshal([]byte(`{"Tariff": {"AmountStep": `+step+`}}`), &provider)
		if !mentions(err, "AmountStep") {
			t.Errorf("%s: got %+v, %v", step, provider.Tariff, err)
		}
	}
}
