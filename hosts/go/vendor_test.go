package rollout

import (
	"bytes"
	"io/fs"
	"os"
	"path/filepath"
	"strings"
	"testing"
)

const vendoredCaller = "testdata/caller/main.go"

func TestAVendoredCallerGetsTheSameOutcome(t *testing.T) {
	module := newCaller(t, mustRead(t, vendoredCaller))
	plain := goIn(t, module, "run", ".")
	summary, _, _ := strings.Cut(plain, "\n")
	expect(t, summary, "ring 1, halted at 35, 120 failed")

	goIn(t, module, "mod", "vendor")
	if goIn(t, module, "run", "-mod=vendor", ".") != plain {
		t.Error("the vendored caller got another outcome")
	}
}

// That includes the license notices, which have to ship with it, and any file that Stet adds later.
func TestVendoringCopiesEveryFileOfTheLibrary(t *testing.T) {
	module := newCaller(t, mustRead(t, vendoredCaller))
	goIn(t, module, "mod", "vendor")
	err := filepath.WalkDir("lib", func(path string, entry fs.DirEntry, err error) error {
		if err != nil || entry.IsDir() {
			return err
		}
		vendored, err := os.ReadFile(filepath.Join(module, "vendor", "rollout", path))
		if err != nil || !bytes.Equal(vendored, mustRead(t, path)) {
			t.Errorf("%s wasn't vendored", path)
		}
		return nil
	})
	if err != nil {
		t.Fatal(err)
	}
}
