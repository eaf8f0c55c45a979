package remit

import (
	"bytes"
	"encoding/json"
	"errors"
	"fmt"
	"reflect"
	"slices"
	"strings"
)

// Go's decoder skips a field that it doesn't know, and keeps only the last of one that is given twice.
// A cost or a holiday that is lost that way would leave the family short or late, so these refuse both.

func (t *Tariff) UnmarshalJSON(text []byte) error   { return readFields(text, t) }
func (b *FeeBand) UnmarshalJSON(text []byte) error  { return readFields(text, b) }
func (s *Schedule) UnmarshalJSON(text []byte) error { return readFields(text, s) }
func (c *Calendar) UnmarshalJSON(text []byte) error { return readFields(text, c) }

// UnmarshalJSON gives the provider's name in any error, if it has one that can be read.
func (p *Provider) UnmarshalJSON(text []byte) error {
	err := readFields(text, p)
	if err == nil {
		return nil
	}

	// The name may come after the mistake, so look for it with Go's decoder, which skips other fields.
	var named struct{ Name firstName }
	if json.Unmarshal(text, &named) != nil || named.Name == "" {
		return err
	}
	return fmt.Errorf("provider %q: %w", named.Name, err)
}

// A firstName keeps the first name that can be read. If two providers have run together, an error in
// reading is never in the second one's terms.
type firstName string

func (n *firstName) UnmarshalJSON(text []byte) error {
	var name string
	if *n == "" && json.Unmarshal(text, &name) == nil {
		*n = firstName(name)
	}
	return nil
}

// readFields replaces a struct with a JSON object. As is usual in Go, a name may be in any case of letters.
func readFields[Struct any](text []byte, into *Struct) error {
	decoder := json.NewDecoder(bytes.NewReader(text))
	opening, err := decoder.Token()
	if err != nil {
		return err
	}
	if opening != json.Delim('{') {
		return fmt.Errorf("a %T has to be a JSON object", *into)
	}

	// Start from nothing, or a field that is left out would keep what another provider had there.
	var read Struct
	fields := reflect.ValueOf(&read).Elem()
	given := map[string]bool{}
	for decoder.More() {
		token, err := decoder.Token()
		if err != nil {
			return err
		}
		name := token.(string)
		field, ok := fields.Type().FieldByNameFunc(func(known string) bool { return strings.EqualFold(known, name) })
		if !ok {
			return fmt.Errorf("unknown field %q", name)
		}
		if given[field.Name] {
			return fmt.Errorf("the field %q is given twice", name)
		}
		given[field.Name] = true
		if err := readField(decoder, fields.FieldByIndex(field.Index)); err != nil {
			return fmt.Errorf("%s: %w", name, err)
		}
	}
	if _, err := decoder.Token(); err != nil {
		return err
	}
	*into = read
	return nil
}

// readField reads the next value. It refuses a null that Go would take for 0, which as a count of days
// is instant, and as a weekday is Sunday. A whole list, a limit or a name may be null.
func readField(decoder *json.Decoder, field reflect.Value) error {
	var text json.RawMessage
	if err := decoder.Decode(&text); err != nil {
		return err
	}
	switch field.Kind() {
	case reflect.Slice:
		var items []json.RawMessage
		if json.Unmarshal(text, &items) == nil && slices.ContainsFunc(items, isNull) {
			return errors.New("the list can't have a null in it")
		}
	case reflect.Pointer, reflect.String:
	default:
		if isNull(text) {
			return errors.New("this can't be null")
		}
	}
	return json.Unmarshal(text, field.Addr().Interface())
}

func isNull(text json.RawMessage) bool { return string(text) == "null" }
