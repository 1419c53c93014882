#!/usr/bin/env python3
"""Types into the built program, $PROGRAM, on a pseudo-terminal, and checks what it draws."""
import os
import pty
import select
import subprocess
import termios


def visit(arguments, steps):
    """Sends each step's keys and waits for its text, and then quits."""
    keyboard, terminal = pty.openpty()
    termios.tcsetwinsize(terminal, (40, 160))
    program = subprocess.Popen([os.environ["PROGRAM"], *arguments], stdin=terminal, stdout=terminal)
    os.close(terminal)
    try:
        for keys, text in steps:
            os.write(keyboard, keys.encode())
            output = b""
            while text.encode() not in output:
                assert select.select([keyboard], [], [], 60)[0], f"no {text!r} after {keys!r}"
                output += os.read(keyboard, 65536)

        os.write(keyboard, b"q")
        try:
            while os.read(keyboard, 65536):
                pass
        except OSError:
            pass  # On Linux, this is how a read says that the program has closed the terminal.
        assert program.wait(60) == 0
    finally:
        program.kill()


visit(["--demo"], [("", "11 finished, 4 quit, 1 cut off")])
