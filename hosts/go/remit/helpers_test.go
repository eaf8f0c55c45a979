package remit

import (
	"errors"
	"fmt"
	"slices"
	"strings"
)

// This file has the helpers that several files of tests share.

// mentions reports whether there is an error, and it has each of these phrases.
func mentions(err error, phrases ...string) bool {
	return err != nil && !slices.ContainsFunc(phrases, func(phrase string) bool { return !strings.Contains(err.Error(), phrase) })
}

// blamesProvider reports whether the error picks out this provider, in its fields and in its words.
func blamesProvider(err error, providers []Provider, position int) bool {
	var invalid *InvalidProvider
	name := providers[position].Name
	return errors.As(err, &invalid) && invalid.Provider == position && invalid.Name == name &&
		strings.HasPrefix(err.Error(), fmt.Sprintf("invalid provider %d (%q): ", position, name))
}

// blamesRequest reports whether the error is about the request, and picks out no provider.
func blamesRequest(err error) bool {
	var invalid *InvalidProvider
	return err != nil && !errors.As(err, &invalid) && strings.HasPrefix(err.Error(), "invalid request: ")
}
