package smallcounts

import (
	"os"
	"os/exec"
	"path/filepath"
	"strings"
	"testing"
)

func TestTheReadmesExampleRunsFromAVendoredCopyAlone(t *testing.T) {
	readme, err := os.ReadFile("../../README.md")
	if err != nil {
		t.Fatal(err)
	}
	_, example, _ := strings.Cut(string(readme), "```go\n")
	example, _, _ = strings.Cut(example, "```")

	library, pipeline := filepath.Join(t.TempDir(), "library"), t.TempDir()
	runIn(t, ".", "cp", "-R", ".", library)
	for name, text := range map[string]string{
		"go.mod":  "module pipeline\ngo 1.22\nrequire smallcounts v0.0.0\nreplace smallcounts => " + library + "\n",
		"main.go": `package main; import ("fmt"; "log"; "smallcounts"); func main() {` + example + "}\n",
	} {
		expectEqual(t, os.WriteFile(filepath.Join(pipeline, name), []byte(text), 0o600), nil)
	}

	runIn(t, pipeline, "go", "mod", "vendor")
	expectEqual(t, os.RemoveAll(library), nil)
	expectEqual(t, runIn(t, pipeline, "go", "run", "."), "true {0 12}\n")
}

func runIn(t *testing.T, folder, program string, args ...string) string {
	t.Helper()
	var messages strings.Builder
	command := exec.Command(program, args...)
	command.Dir, command.Stderr = folder, &messages
	output, err := command.Output()
	if err != nil {
		t.Fatalf("%v: %v\n%s", command.Args, err, &messages)
	}
	return string(output)
}
