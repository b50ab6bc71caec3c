"""Picks a printed report apart. It has to have an old plan, and every room has to get some quiet."""
import re
from collections import namedtuple

# Every cell is kept as it was printed. `line` is the whole row.
ChoreRow = namedtuple("ChoreRow", "time label worker old_start heard_in line")
GapRow = namedtuple("GapRow", "first then gap allowed line")
RoomRow = namedtuple("RoomRow", "room old_quiet old_times new_quiet new_times change line")

LAYOUT = re.compile(
    r"Timetable for the night, \S+\n\n(?P<chores>.*?)\n\n"
    r"(?:Order of chores\n\n(?P<gaps>.*?)\n\n)?"
    r"Longest unbroken quiet\n\n(?P<rooms>.*?)\n\n"
    r"The worst-off room gets (?P<new>\d+h \d\dm) of unbroken quiet, against (?P<old>\d+h \d\dm) under the old plan\.\n"
    r"(?:(?P<favor>[^\n]*)\n)?",
    re.DOTALL,
)


def duration(total):
    return "%dh %02dm" % divmod(total, 60)


def minutes_in(printed):
    """Reads a duration, such as 1h 05m."""
    hours, minutes = re.fullmatch(r"(0|[1-9]\d*)h ([0-5]\d)m", printed).groups()
    return int(hours) * 60 + int(minutes)


def read_table(text, headings, row_type):
    first, *lines = text.splitlines()
    assert re.split(r"  +", first) == headings, first
    return [row_type(*re.split(r"  +", line), line) for line in lines if line]


class Report:
    def __init__(self, text):
        parts = LAYOUT.fullmatch(text)
        assert parts, f"this isn't a report with an old plan: ...{text[-200:]}"
        self.text = text
        self.chores = read_table(parts["chores"], ["Time", "Chore", "Worker", "Old start", "Heard in"], ChoreRow)
        self.gaps = read_table(parts["gaps"], ["First", "Then", "Gap", "Allowed"], GapRow) if parts["gaps"] else []
        self.rooms = read_table(parts["rooms"], ["Room", "Old plan", "New plan", "Change"], RoomRow)

        # The worst-off room's longest quiet under each plan, in minutes.
        self.least_old, self.least_new = minutes_in(parts["old"]), minutes_in(parts["new"])
        self.favor_line = parts["favor"]

    def room(self, name):
        [row] = [row for row in self.rooms if row.room == name]
        return row

    def old_starts(self):
        """Each chore's clock time under the old plan, by its name."""
        return {chore_name(row): row.old_start for row in self.chores}

    def new_starts(self):
        return {chore_name(row): row.time.split("-")[0] for row in self.chores}


def chore_name(row):
    return row.label.removesuffix(" (fixed)")
