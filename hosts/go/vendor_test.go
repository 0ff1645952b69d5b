package rollout

import (
	"bytes"
	"io/fs"
	"os"
	"os/exec"
	"path/filepath"
	"strings"
	"testing"
)

func goIn(t *testing.T, module string, args ...string) string {
	t.Helper()
	var errors strings.Builder
	command := exec.Command("go", args...)
	command.Dir, command.Stderr = module, &errors
	output, err := command.Output()
	if err != nil {
		t.Fatalf("go %s: %v\n%s", strings.Join(args, " "), err, &errors)
	}
	return string(output)
}

func mustRead(t *testing.T, path string) []byte {
	t.Helper()
	contents, err := os.ReadFile(path)
	if err != nil {
		t.Fatal(err)
	}
	return contents
}

// newCaller makes a module that points at this one, as README.md says, and returns its folder.
func newCaller(t *testing.T) string {
	t.Helper()
	here, err := os.Getwd()
	if err != nil {
		t.Fatal(err)
	}
	module := t.TempDir()
	if err := os.WriteFile(filepath.Join(module, "main.go"), mustRead(t, "testdata/caller/main.go"), 0o644); err != nil {
		t.Fatal(err)
	}
	goIn(t, module, "mod", "init", "caller")
	goIn(t, module, "mod", "edit", "-require", "rollout@v0.0.0", "-replace", "rollout="+here)
	return module
}

func TestAVendoredCallerGetsTheSameOutcome(t *testing.T) {
	module := newCaller(t)
	plain := goIn(t, module, "run", ".")
	summary, _, _ := strings.Cut(plain, "\n")
	expect(t, summary, "ring 1, halted at 35, 120 failed")

	goIn(t, module, "mod", "vendor")
	if goIn(t, module, "run", "-mod=vendor", ".") != plain {
		t.Error("the vendored caller got another outcome")
	}
}

// That includes the license notices, which have to ship with it, and any file that Stet adds later.
func TestVendoringCopiesEveryFileOfTheLibrary(t *testing.T) {
	module := newCaller(t)
	goIn(t, module, "mod", "vendor")
	err := filepath.WalkDir("lib", func(path string, entry fs.DirEntry, err error) error {
		if err != nil || entry.IsDir() {
			return err
		}
		vendored, err := os.ReadFile(filepath.Join(module, "vendor", "rollout", path))
		if err != nil || !bytes.Equal(vendored, mustRead(t, path)) {
			t.Errorf("%s wasn't vendored", path)
		}
		return nil
	})
	if err != nil {
		t.Fatal(err)
	}
}
