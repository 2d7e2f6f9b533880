#!/usr/bin/env python3
"""Plays the built program, $PROGRAM, on a pseudo-terminal, going only by what's on the screen."""
import codecs
import fcntl
import json
import os
import pty
import re
import select
import stat
import struct
import subprocess
import termios
import time

RIGHT, DOWN = "\x1b[C", "\x1b[B"
CONTROL = re.compile(r"\x1b\[([0-9;?<>]*)[ -/]*([@-~])|\x1b\][^\x07\x1b]*(?:\x07|\x1b\\)|([^\x1b])")


class Game:
    # With 30 rows, the help's last row has nothing behind it that these tests read.
    def __init__(self, *arguments, columns=80, rows=30):
        self.keyboard, terminal = pty.openpty()
        fcntl.ioctl(terminal, termios.TIOCSWINSZ, struct.pack("4H", rows, columns, 0, 0))
        command = [os.environ["PROGRAM"], *arguments]
        self.program = subprocess.Popen(command, stdin=terminal, stdout=terminal)
        os.close(terminal)
        self.cells = [[" "] * columns for _ in range(rows)]
        self.row = self.column = 0
        self.decoder = codecs.getincrementaldecoder("utf-8")()
        self.unread = ""

    def read(self):
        """Plays some output on the screen, which knows just enough to place and erase text."""
        assert select.select([self.keyboard], [], [], 30)[0], self.screen()
        self.unread += self.decoder.decode(os.read(self.keyboard, 65536))
        at = 0
        while found := CONTROL.match(self.unread, at):
            at = found.end()
            numbers, command, char = found.groups()
            line = self.cells[self.row]
            if command == "H":
                row, _, column = numbers.partition(";")
                self.row, self.column = int(row or 1) - 1, int(column or 1) - 1
            elif command == "K":
                start = 0 if numbers == "2" else self.column
                line[start:] = " " * (len(line) - start)
            elif char and char >= " " and self.column < len(line):
                line[self.column] = char
                self.column += 1
        self.unread = self.unread[at:]

    def screen(self):
        return "\n".join("".join(line) for line in self.cells)

    def wait_for(self, text):
        while text not in self.screen():
            self.read()
        return self.screen()

    def press(self, keys):
        """Returns the screen after these keys. Help opening and closing shows that they're done."""
        os.write(self.keyboard, (keys + "?").encode())
        self.wait_for("╯")  # the last thing drawn, and the last erased
        os.write(self.keyboard, b"\r")
        while "╯" in self.screen():
            self.read()
        return self.screen()

    def press_until(self, keys, text):
        os.write(self.keyboard, keys.encode())
        return self.wait_for(text)

    def quit(self, exit_code=0):
        os.write(self.keyboard, b"q")
        try:
            while os.read(self.keyboard, 65536):
                pass
        except OSError:
            pass  # On Linux, this is how a read says that the program has closed the terminal.
        assert self.program.wait() == exit_code


def miss(screen):
    return int(re.search(r"× ([\d,]+) km at", screen)[1].replace(",", ""))


def follow_the_advice(game, key):
    """Plans a crossing as the help describes it, and matches speed at its end."""
    screen = game.press("3" + key)
    while "The orbits touch" not in screen and "within reach" not in screen:
        screen = game.press("2" + key * 2)

    # Look through the next day for the best hour to leave, and then close in on it.
    misses = [miss(game.press("3.")) for _ in range(24)]
    best = min(misses)
    game.press("," * (23 - misses.index(best)))
    for step in "21":
        for forward, back in [".,", ",.", "ws", "sw"]:
            while (now := miss(game.press(step + forward))) < best:
                best = now
            game.press(back)
    assert best <= 100, game.screen()
    return game.press("cm")


def do_a_first_job():
    game = Game("new", "--seed", "1")
    game.wait_for("Above the Yard")
    game.press("\ry")
    assert "This plan catches" in follow_the_advice(game, "w"), game.screen()
    game.press("2" + RIGHT)
    screen = follow_the_advice(game, "s")
    promised = re.search(r"This plan delivers at (.*), with (.*) to spare", screen)
    assert promised, screen

    # The plan outlasts a restart, and the flight ends just as it was forecast to.
    game.quit()
    game = Game("new")
    game.wait_for(promised[0])
    game.press_until(">>> ", f"Delivered in {promised[1]}, with {promised[2]} of fuel to spare")
    game.press_until("\r", "Below the Yard")
    game.quit()
    with open("new/career.json") as file:
        books = json.load(file)["books"]
    assert books["deliveries"] == 1 and books["cash"] > 2000, books


def close_the_window():
    game = Game("closed", "--seed", "1")
    game.wait_for("Above the Yard")
    game.press_until("p", "owed 59,000 cr")
    os.close(game.keyboard)
    game.program.wait(30)
    with open("closed/career.json") as file:
        assert json.load(file)["books"]["debt"] == 59000


def put_a_pipe_in_place_of_the_file():
    game = Game("piped", "--seed", "1")
    game.wait_for("Above the Yard")
    while not os.path.exists("piped/career.json"):  # That leaves a second until the next save.
        assert game.program.poll() is None
        time.sleep(0.01)

    os.mkfifo("pipe")
    os.replace("pipe", "piped/career.json")
    try:
        game.wait_for("something else changed the file")
        game.quit(exit_code=1)
    finally:
        game.program.kill()
    assert stat.S_ISFIFO(os.stat("piped/career.json").st_mode)


def write_a_late_career(folder):
    os.mkdir(folder)
    with open(f"{folder}/career.json", "w") as file:
        tug = {"engine": "comet", "tank": "reservoir"}
        json.dump({"books": {"seed": 1, "deliveries": 20, "tug": tug}}, file)


def sign_for_the_longest_job(game):
    game.wait_for("Two around Tarn")
    game.press(DOWN * 3 + "\ry")


def hold_n_on_a_late_board():
    write_a_late_career("held")
    game = Game("held")
    game.wait_for("Two around Tarn")
    for _ in range(30):
        os.write(game.keyboard, b"n")
        time.sleep(1 / 30)

    started = time.monotonic()
    game.quit()
    took = time.monotonic() - started
    assert took < 2, took
    with open("held/career.json") as file:
        books = json.load(file)["books"]
    assert (books["clock"], books["cash"], books["debt"]) == (0, 1000, 60000), books


def watch_the_longest_job_on_a_large_screen():
    write_a_late_career("veteran")
    started = time.monotonic()
    game = Game("veteran", columns=240, rows=70)
    game.wait_for("Two around Tarn")
    print(f"the hardest board took {time.monotonic() - started:.2f} s")
    sign_for_the_longest_job(game)

    started = time.monotonic()
    game.press("w" * 39)
    print(f"a nudge took {(time.monotonic() - started) / 39 * 1000:.1f} ms")
    game.press_until("gyr>>>", "Delivered at")

    game.press("r 3" + RIGHT * 300)  # That's more hours than the route has.
    started = time.monotonic()
    game.press_until("j", "Delivered at")
    took = time.monotonic() - started
    print(f"a jump over the whole route took {took * 1000:.1f} ms")
    assert took < 3, took  # The top speed takes longer than this.
    game.quit()


def fly_with_a_full_logbook():
    """Gives up the longest job, and fills the logbook with copies of it."""
    write_a_late_career("logged")
    game = Game("logged")
    sign_for_the_longest_job(game)
    game.press_until("gy", "You gave up")
    game.quit()

    game = Game("logged")
    game.wait_for("You gave up")
    game.press_until("f", "SIMULATOR")
    game.press_until("gy", "Logbook")
    game.quit()
    with open("logged/career.json") as file:
        career = json.load(file)
    [entry] = career["logbook"]
    career["logbook"] = [{**entry, "plan": entry["route"]}] * 50
    with open("logged/career.json", "w") as file:
        json.dump(career, file)

    started = time.monotonic()
    game = Game("logged", rows=24)
    game.wait_for("Two around Tarn")
    took = time.monotonic() - started
    print(f"with a full logbook, the hardest board took {took:.2f} s")
    assert took < 3, took

    game.press_until("l" + DOWN * 49, "50 of 50")
    game.press_until("f", "This plan delivers")
    game.press_until(">>> ", "That's a new best!")
    game.press_until("\x7f", "This plan delivers")
    game.quit()
    with open("logged/career.json") as file:
        saved = json.load(file)
    assert saved["books"] == career["books"] and saved["logbook"][:49] == career["logbook"][:49]
    assert saved["logbook"][49]["best"] == entry["record"]["route_fuel"], saved["logbook"][49]

    game = Game("logged", rows=24)
    game.wait_for("SIMULATOR")
    game.press_until("gy", "50 of 50")
    game.quit()


do_a_first_job()
close_the_window()
put_a_pipe_in_place_of_the_file()
hold_n_on_a_late_board()
watch_the_longest_job_on_a_large_screen()
fly_with_a_full_logbook()
