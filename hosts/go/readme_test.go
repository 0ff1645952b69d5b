package rollout

import (
	"strings"
	"testing"
)

// readmeBlock returns the first fenced block in README.md that has this language.
func readmeBlock(t *testing.T, language string) string {
	t.Helper()
	_, rest, _ := strings.Cut(string(mustRead(t, "../../README.md")), "```"+language+"\n")
	block, _, isClosed := strings.Cut(rest, "```")
	if !isClosed {
		t.Fatalf("README.md has no %s block", language)
	}
	return block
}

func TestTheReadmesCallerPrintsWhatItShows(t *testing.T) {
	module := newCaller(t, []byte(readmeBlock(t, "go")))
	expect(t, goIn(t, module, "run", "."), readmeBlock(t, "text"))
}
