#!/usr/bin/env python3
"""Types into the built program, PROGRAM, on a pseudo-terminal, and checks the files that it saves.

The rota is for twenty people with ten years of shifts, or for as many as the first argument says.
Then they all change their names. It also times a fill of the sample, and of ten times the sample,
and closes the window while the program is busy.
"""
import calendar
import contextlib
import fcntl
import functools
import json
import os
import pty
import re
import select
import signal
import struct
import subprocess
import sys
import termios
import time
from pathlib import Path

PEOPLE = int(sys.argv[1]) if len(sys.argv) > 1 else 20
LONDON = "GMT0BST,M3.5.0/1,M10.5.0"
ROWS, COLUMNS = 36, 130
DOWN = "\x1b[B"
SKILLS = ["senior;nurse", "nurse;carer", "carer", "nurse"]
CYCLE = "EELLN.."
SAMPLE = Path(__file__).resolve().parent.parent / "sample"
ward = Path("ward")


def history(person):
    months = {}
    for year in range(2017, 2027):
        for month in range(1, 13):
            days = calendar.monthrange(year, month)[1]
            months[f"{year}-{month:02}"] = "".join(CYCLE[(person + day) % 7] for day in range(days))
    return months


def write_workplace():
    ward.mkdir()
    staff = "".join(f"Person {n},{SKILLS[n % 4]},200,month\n" for n in range(PEOPLE))
    cover = "".join(
        f"{shift},{skill},{PEOPLE // 10},\n"
        for shift in ["early", "late", "night"]
        for skill in ["senior", "nurse", "carer"]
    )
    (ward / "staff.csv").write_text("name,skills,hours,per\n" + staff)
    (ward / "leave.csv").write_text("name,from,to\nPerson 1,2027-03-08,2027-03-14\n")
    (ward / "cover.csv").write_text("shift,skill,needed,days\n" + cover)
    (ward / "shifts.csv").write_text(
        "shift,start,end,from\nearly,06:00,14:00,\nlate,14:00,22:00,\nnight,22:00,06:00,\n"
    )
    people = {f"Person {n}": history(n) for n in range(PEOPLE)}
    (ward / "rota.json").write_text(json.dumps({"min_rest_minutes": 660, "people": people}))


def screen_text(output):
    """Plays the output on a screen, since the program only sends the cells that have changed."""
    rows = [[" "] * COLUMNS for _ in range(ROWS)]
    row = column = 0
    pieces = re.findall(r"\x1b\[([0-?]*)([@-~])|([^\x1b])", output.decode(errors="ignore"))
    for numbers, command, char in pieces:
        if command == "H":
            row, column = (int(number) - 1 for number in numbers.split(";"))
        elif command == "K":
            start = 0 if numbers == "2" else column
            rows[row][start:] = " " * (COLUMNS - start)
        elif char and column < COLUMNS:
            rows[row][column] = char
            column += 1
    return "\n".join("".join(cells) for cells in rows)


def press(terminal, output, keys, expected):
    """Types the keys, and adds to `output` until the screen shows the text. Returns the time."""
    began = time.monotonic()
    os.write(terminal, keys.encode())
    while expected not in (text := screen_text(output)):
        assert select.select([terminal], [], [], 30)[0], f"it didn't show {expected!r}:\n{text}"
        output += os.read(terminal, 65536)
    seconds = time.monotonic() - began
    print(f"{seconds * 1000:6.0f} ms  {expected}")
    return seconds


@contextlib.contextmanager
def in_window(folder, month):
    """Starts the program, and gives it and its terminal, which hangs up when it's closed."""
    terminal, child_end = pty.openpty()
    fcntl.ioctl(child_end, termios.TIOCSWINSZ, struct.pack("HHHH", ROWS, COLUMNS, 0, 0))
    program = subprocess.Popen(
        [os.environ["PROGRAM"], str(folder), month],
        stdin=child_end,
        stdout=child_end,
        env={**os.environ, "TZ": LONDON, "TERM": "xterm"},
        start_new_session=True,
        preexec_fn=lambda: fcntl.ioctl(0, termios.TIOCSCTTY, 0),
    )
    try:
        yield program, terminal
    finally:
        program.kill()


@contextlib.contextmanager
def running(folder, month):
    """Starts the program, and gives `press` for its terminal. It has to quit cleanly at the end."""
    with in_window(folder, month) as (program, terminal):
        yield functools.partial(press, terminal, bytearray())
        os.write(terminal, b"q")
        while program.poll() is None:
            if select.select([terminal], [], [], 0.1)[0]:
                os.read(terminal, 65536)
        assert program.returncode == 0


def plan_march():
    with running(ward, "2026-12") as keys:
        keys("", "December")
        keys("", "calendars are out of date")
        keys(DOWN, "Person 1, Tue")
        keys("]]]p.....nn\r", "because of leave")
        keys("\t" + DOWN * 3, "Could take it")
        keys("\r", "Who could fill a gap")
        with (ward / "leave.csv").open("a") as leave:
            leave.write("Person 0,2027-03-01,\n")
        keys("\r", "nobody was given a shift")
        keys("\r", "Who could fill a gap")
        keys("\r", "takes the early")
        assert keys("f", "unfilled from 1 to 31 Mar") < 10
        keys("us", "Saved")


def look_ten_years_ahead():
    """With a minimum rest of 100 hours every shift is flagged, and a key is still quick."""
    later = "".join(codes for n in range(PEOPLE) for codes in list(history(n).values())[1:])
    count = len(later.replace(".", ""))
    with running(ward, "2017-01") as keys:
        keys("", "January")
        keys("r100\r", f"{count:,} later shifts are flagged. First: Person 0, Wed 1 Feb 2017")
        keys("r11\r", "is now 11h")
        assert keys(DOWN, "Person 1, Sun") < PEOPLE / 20
        keys("qd", "")


def copy_sample(name, copies):
    """Makes a folder with that many times the sample's staff and cover."""
    folder = Path(name)
    folder.mkdir()
    for source in SAMPLE.glob("*.csv"):
        heading, *rows = source.read_text().splitlines()
        if source.stem in ["staff", "leave"]:
            rows = [row.replace(",", f" {n},", 1) for n in range(copies) for row in rows]
        elif source.stem == "cover":
            rows = [re.sub(r"\d+", lambda count: str(int(count[0]) * copies), row) for row in rows]
        (folder / source.name).write_text("\n".join([heading, *rows]))
    return folder


def fill_sample(name, copies, most_seconds):
    """Fills February for that many times the sample, and returns rota.json."""
    folder = copy_sample(name, copies)
    with running(folder, "2027-02") as keys:
        keys("", "February")
        assert keys("f", f"Added {300 * copies:,} shifts. No post is unfilled") < most_seconds
        keys("s", "Saved")
    return (folder / "rota.json").read_text()


def close_window(_program, terminal):
    os.close(terminal)


def shut_down(kind, program, _terminal):
    """A computer that's shutting down sends a signal, and soon kills whatever is left."""
    program.send_signal(kind)
    with contextlib.suppress(subprocess.TimeoutExpired):
        program.wait(3)
    program.kill()


def stop_while_busy(name, keys, stop, staff=1000):
    """Types four shifts in a large ward, and then the keys, and stops the program."""
    folder = copy_sample(name, staff // 20)
    with in_window(folder, "2027-02") as (program, terminal):
        output = bytearray()
        press(terminal, output, "", "February")
        press(terminal, output, "eell", "E  E  L  L")
        os.write(terminal, keys.encode())
        time.sleep(0.2)
        stop(program, terminal)
        program.wait(300)

    assert (folder / "unsaved-1.json").exists(), f"{name}: the work was lost"
    kept = json.loads((folder / "unsaved-1.json").read_text())["people"]
    assert kept["Amara Okafor 0"]["2027-02"].startswith("EELL"), f"{name}: a shift was lost"
    with running(folder, "2027-02") as restarted:
        restarted("", "unsaved-1.json has unsaved work")


def events(months):
    """Returns each shift's start and end in UTC, as the C library works them out."""
    found = []
    for month, codes in sorted(months.items()):
        for day, code in enumerate(codes, 1):
            if code != ".":
                start = 6 + 8 * "ELN".index(code)
                found.append((utc(month, day, start), utc(month, day, start + 8)))
    return found


def utc(month, day, hour):
    seconds = time.mktime((int(month[:4]), int(month[5:]), day, hour, 0, 0, 0, 0, -1))
    return time.strftime("%Y%m%dT%H%M%SZ", time.gmtime(seconds))


def check_files():
    saved = json.loads((ward / "rota.json").read_text())["people"]
    expected = {f"Person {n}": history(n) for n in range(PEOPLE)}
    expected["Person 1"]["2027-03"] = ".....N.............NN.....NN..."
    expected["Person 4"]["2027-03"] = "E" + "." * 30
    assert saved == expected

    assert len(list((ward / "calendars").iterdir())) == PEOPLE
    for name, months in saved.items():
        text = (ward / "calendars" / f"{name}.ics").read_text()
        assert text.count("BEGIN:VEVENT") == len("".join(months.values()).replace(".", ""))
        assert re.findall(r"DTSTART:(.*)\nDTEND:(.*)", text) == events(months), name

    # The clocks go forward during this night.
    text = (ward / "calendars" / "Person 1.ics").read_text()
    assert "DTSTART:20270327T220000Z\nDTEND:20270328T050000Z" in text


def rename_everyone():
    before = json.loads((ward / "rota.json").read_text())["people"]
    heading, *rows = (ward / "staff.csv").read_text().splitlines()
    rows = [f"{row.replace('Person', 'Nurse')},{row.split(',')[0]}" for row in rows]
    (ward / "staff.csv").write_text("\n".join([f"{heading},formerly", *rows]))
    with running(ward, "2027-03") as keys:
        keys("", "Nurse 0 has the shifts that were saved under Person 0.")
        keys("s", "Saved")

    after = json.loads((ward / "rota.json").read_text())["people"]
    assert after == {name.replace("Person", "Nurse"): months for name, months in before.items()}
    for n in range(PEOPLE):
        text = (ward / "calendars" / f"Nurse {n}.ics").read_text()
        assert text == (ward / "calendars" / f"Person {n}.ics").read_text()
        assert re.findall(r"DTSTART:(.*)\nDTEND:(.*)", text) == events(after[f"Nurse {n}"]), n


if __name__ == "__main__":
    os.environ["TZ"] = LONDON
    time.tzset()
    write_workplace()
    look_ten_years_ahead()
    plan_march()
    check_files()
    rename_everyone()
    assert fill_sample("once", 1, most_seconds=2) == fill_sample("again", 1, most_seconds=2)
    fill_sample("tenfold", 10, most_seconds=10)
    stop_while_busy("closed", "f", close_window)
    for kind in [signal.SIGHUP, signal.SIGINT, signal.SIGQUIT, signal.SIGTERM]:
        stop_while_busy(kind.name, "f", functools.partial(shut_down, kind))
    stop_while_busy("undo behind a fill", "fu", close_window)
    stop_while_busy("save behind a fill", "fsq", close_window)
    stop_while_busy("a key held down", DOWN * 1000, functools.partial(shut_down, signal.SIGTERM))
