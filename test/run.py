#!/usr/bin/env python3
"""Types into the built program, $PROGRAM, on a pseudo-terminal, and checks what it draws."""
import math
import os
import pty
import select
import subprocess
import termios


def visit(arguments, steps):
    """Sends each step's keys and waits for its text, and then quits."""
    keyboard, terminal = pty.openpty()
    termios.tcsetwinsize(terminal, (40, 160))
    program = subprocess.Popen([os.environ["PROGRAM"], *arguments], stdin=terminal, stdout=terminal)
    os.close(terminal)
    try:
        for keys, text in steps:
            # Only cells that change are sent, which can break up the text. Ctrl-L has them all sent.
            os.write(keyboard, keys.encode() + b"\x0c" if keys else b"")
            output = b""
            while text.encode() not in output:
                assert select.select([keyboard], [], [], 60)[0], f"no {text!r} after {keys!r}"
                output += os.read(keyboard, 65536)

        os.write(keyboard, b"q")
        try:
            while os.read(keyboard, 65536):
                pass
        except OSError:
            pass  # On Linux, this is how a read says that the program has closed the terminal.
        assert program.wait(60) == 0
    finally:
        program.kill()


def write_large_playtest(testers, samples):
    """Writes a level of 5,000 tiles, and logs at 60 samples a second. Returns their names.

    Each tester dies once at tile 250, goes back to the checkpoint at 200, and runs on to the finish.
    """
    flags = ".S" + "." * 98 + ("C" + "." * 99) * 48 + "C" + "." * 98 + "F"
    with open("large.txt", "w") as file:
        file.write("\n" * 27 + flags + "\n" + "#" * 5000 + "\n")

    stride = 5050 / samples
    lines, x, has_died = ["time,event,x,y"], 1.5, False
    while x < 4999:
        time = f"{len(lines) / 60:.3f}"
        lines.append(f"{time},pos,{x:.2f},{27.5 - 3 * abs(math.sin(x / 2)):.2f}")
        x += stride
        if x > 250 and not has_died:
            lines += [f"{time},death", f"{time},restart"]
            x, has_died = 200.5, True

    return ["large.txt", *write_logs(testers, lines + [f"{time},finish"])]


def write_jumping_playtest(testers):
    """Writes a level of 5,000 tiles with 250 ditches, and logs of 20 minutes. Returns their names.

    Each tester falls in each ditch twice, walks back, and then gets across.
    """
    with open("ditches.txt", "w") as file:
        file.write("\n" * 26 + "S" + "." * 4998 + "F\n")
        file.write(("#" * 10 + "...." + "#" * 6) * 250 + "\n\n" + "#" * 5000 + "\n")

    miss = [(9.5, 26.5), (11, 24), (13, 28.5), (10, 28.5), (9.5, 26.5), (5, 26.5)]
    route = [(0, 26.5)] + miss * 2 + [(9.5, 26.5), (12, 24), (15, 26.5), (20, 26.5)]
    lines = ["time,event,x,y"]
    for left in range(0, 5000, 20):
        for (x, y), (next_x, next_y) in zip(route, route[1:]):
            for step in range(18):
                time = f"{len(lines) / 60:.3f}"
                place = f"{left + x + (next_x - x) * step / 18:.2f},{y + (next_y - y) * step / 18:.2f}"
                lines.append(f"{time},pos,{place}")

    return ["ditches.txt", *write_logs(testers, lines + [f"{time},finish"])]


def write_logs(testers, lines):
    text = "\n".join(lines) + "\n"
    names = [f"tester{number}.csv" for number in range(testers)]
    for name in names:
        with open(name, "w") as file:
            file.write(text)
    return names


assert b"--first SECONDS" in subprocess.check_output([os.environ["PROGRAM"], "--help"])
visit(["--demo"], [("", "11 finished, 4 quit, 1 cut off"), ("c", "13 failed, 3 got past")])

# A whole class plays for twenty minutes each.
large = write_large_playtest(testers=50, samples=72_000)
visit(
    large,
    [("", "50 of 100 attempts fail"), ("n", "section 3: 50% fail"), ("c", "50 failed, 0 got past")],
)
visit(
    ["--first", "1100", *large],
    [("", "first 1100s of 50 sessions: 0 finished, 0 quit, 50 cut off"), ("n", "50 of 100 attempts")],
)
visit(
    write_jumping_playtest(testers=50),
    [("", "Trouble spots (250)"), ("n", "100 of 150 jumps miss"), ("c", "50 missed from x 9.7, 0 got")],
)
