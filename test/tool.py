"""Writes class files, and runs the built program, $PROGRAM, on them."""
import os
import subprocess


def class_file(projects, wishes, apart=()):
    """Projects are called P0, P1 and so on, and pupils s0, s1 and so on."""
    lines = [f"project P{project} {limits}" for project, limits in enumerate(projects)]
    for pupil, wanted in enumerate(wishes):
        lines.append(f"pupil s{pupil} wants " + " ".join(f"P{project}" for project in wanted))
    lines += [f"apart s{one} s{other}" for one, other in apart]
    return "\n".join(lines) + "\n"


def run_on(text, *arguments, seconds=None):
    """Runs the program on a class file with this text, and returns the finished process."""
    with open("class", "w") as file:
        file.write(text)

    command = [os.environ["PROGRAM"], "class", *arguments]
    return subprocess.run(command, capture_output=True, text=True, timeout=seconds)


def ask(text, *arguments, seconds=None):
    """Returns the exit code and the lines on standard output."""
    run = run_on(text, *arguments, seconds=seconds)
    return run.returncode, run.stdout.splitlines()


def check(actual, expected, context=""):
    assert actual == expected, f"expected {expected}, but got {actual}\n{context}"
