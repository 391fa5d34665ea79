package main

// The tests run publish in two ways. runCommand covers the flags and the exit code too, and
// callPublish is quick enough for thousands of drawn files.

import (
	"os"
	"os/exec"
	"strings"
	"testing"
)

// An outcome is all that a user sees of a run.
type outcome struct {
	output, messages string
	exitCode         int
}

// TestMain lets runCommand start the tests' own program as publish.
func TestMain(m *testing.M) {
	if os.Getenv("RUN_AS_PUBLISH") != "" {
		main()
		return
	}
	m.Run()
}

// runCommand runs main, in a process of its own.
func runCommand(t *testing.T, input string, args ...string) outcome {
	t.Helper()
	var output, messages strings.Builder
	command := exec.Command(os.Args[0], args...)
	command.Env = append(os.Environ(), "RUN_AS_PUBLISH=1")
	command.Stdin, command.Stdout, command.Stderr = strings.NewReader(input), &output, &messages
	if err := command.Run(); command.ProcessState == nil {
		t.Fatal(err)
	}
	return outcome{output.String(), messages.String(), command.ProcessState.ExitCode()}
}

func callPublish(input string, opts options) (output, warnings string, err error) {
	var stdout, stderr strings.Builder
	err = publish(strings.NewReader(input), &stdout, &stderr, opts)
	return stdout.String(), stderr.String(), err
}

func expectRun(t *testing.T, input, args, wantOutput, wantMessages string, wantCode int) {
	t.Helper()
	want := outcome{wantOutput, wantMessages, wantCode}
	if got := runCommand(t, input, strings.Fields(args)...); got != want {
		t.Errorf("%q with %q:\n got %#v\nwant %#v", input, args, got, want)
	}
}

// expectRefused expects a run with no flags to print only this error.
func expectRefused(t *testing.T, input, want string) {
	t.Helper()
	expectRun(t, input, "", "", "publish: "+want+"\n", 1)
}
