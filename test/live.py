#!/usr/bin/env python3
"""Tries the built program on a real process, whose memory is changed in known ways."""
import itertools
import json
import os
import re
import shutil
import signal
import subprocess
import sys
import time
from pathlib import Path

PROGRAM = os.environ["PROGRAM"]
MIB = 1 << 20
BASE = 0x2000000000  # Nothing else is mapped near here.


def run(*arguments, code=0):
    result = subprocess.run([PROGRAM, *map(str, arguments)], capture_output=True, text=True)
    assert result.returncode == code, (arguments, result.returncode, result.stderr)
    return result.stdout if code == 0 else result.stderr


def place(number):
    return BASE + number * 256 * MIB


class Subject:
    def __init__(self):
        self.process = subprocess.Popen("./subject", stdin=subprocess.PIPE, stdout=subprocess.PIPE, text=True)
        self.pid = self.process.pid
        self.do("brk")  # Its answer shows that the process has started.

    def __enter__(self):
        return self

    def __exit__(self, *_):
        self.process.kill()
        self.process.wait()

    def send(self, verb, at=0, length=0, to=0, new_length=0):
        print(verb, at, length, to, new_length, file=self.process.stdin, flush=True)

    def do(self, *command):
        self.send(*command)
        answer = int(self.process.stdout.readline())
        assert answer != -1, command
        return answer

    def fill(self, verb, at, length):
        self.do(verb, at, length)
        self.do("touch", at, length)

    def snap(self):
        name = f"{self.pid}.json"
        run("snap", self.pid, name)
        return name

    def kernel_total(self):
        with open(f"/proc/{self.pid}/smaps_rollup") as rollup:
            return sum(map(int, re.findall(r"^(?:Rss|Swap): +(\d+)", rollup.read(), re.M)))


def verdict(report, address):
    """The cause, story, growth in MiB and doubts of the region that starts at an address now."""
    [found] = [
        (family["cause"], member["story"], member["growth"] / 1024, member["doubts"])
        for family in report["families"]
        for member in family["members"]
        if any(int(region["start"], 16) == address for region in member["after"])
    ]
    return found


def growth(report, name):
    return sum(family["growth"] for family in report["families"] if family["name"] == name) / 1024


def each_kind_of_change():
    splitting, merging, moving, filling, new, shared, file, moved = map(place, range(8))
    with open("data", "wb") as data:
        data.truncate(3 * MIB)

    with Subject() as subject:
        subject.fill("map", splitting, 8 * MIB)
        subject.fill("map", merging, 6 * MIB)
        subject.do("freeze", merging + MIB, MIB)
        subject.fill("map", moving, 10 * MIB)
        subject.do("map", filling, 16 * MIB)
        first, total_before = subject.snap(), subject.kernel_total()

        subject.do("freeze", splitting + MIB, 2 * MIB)
        subject.do("thaw", merging + MIB, MIB)
        subject.do("move", moving, 10 * MIB, moved, 11 * MIB)
        subject.do("touch", moved, 11 * MIB)
        subject.do("touch", filling, 5 * MIB)
        subject.fill("map", new, 100 * MIB)
        subject.fill("share", shared, 2 * MIB)
        subject.fill("file", file, 3 * MIB)
        subject.do("touch", subject.do("brk", 0, 20 * MIB), 20 * MIB)
        subject.do("thread", 0, 7 * MIB)

        report = json.loads(run("since", first, "--json"))
        assert report["growth"] == subject.kernel_total() - total_before
        assert report["growth"] == sum(m["growth"] for f in report["families"] for m in f["members"])
        assert verdict(report, splitting) == ("old_anonymous", "split", 0, [])
        assert verdict(report, merging) == ("old_anonymous", "merged", 0, [])
        assert verdict(report, moved) == ("old_anonymous", "moved", 1, ["guessed_move"])
        assert verdict(report, filling) == ("old_anonymous", "in_place", 5, [])
        assert verdict(report, new) == ("new_anonymous", "new", 100, [])
        assert verdict(report, shared) == ("shared_memory", "new", 2, [])
        assert verdict(report, file) == ("mapped_files", "new", 3, [])

        # malloc has some overhead of its own.
        assert 20 <= growth(report, "main heap") < 20.1
        assert 7 <= growth(report, "malloc arenas") < 7.1
        assert growth(report, "thread stacks") > 0
        assert re.search(r"\+102,400 +1\. New anonymous regions", run("since", first))


def each_kind_of_memory():
    leak, freed, shared, file = places = list(map(place, range(4)))
    with open("data", "wb") as data:
        data.truncate(3 * MIB)

    with Subject() as subject:
        first = subject.snap()
        subject.fill("map", leak, 10 * MIB)
        subject.fill("map", freed, 20 * MIB)
        subject.do("lazy", freed, 20 * MIB)
        subject.fill("share", shared, 4 * MIB)
        subject.do("file", file, 3 * MIB)
        subject.do("read", file, 3 * MIB)
        subject.do("touch", file, MIB)
        run("snap", subject.pid, "kinds.json")

        grew = {}
        for kind in "own", "shared", "files", "lazy":
            report = json.loads(run("diff", first, "kinds.json", "--json", "--only", kind))
            assert report["growth"] == report["kinds"][kind]["after"] - report["kinds"][kind]["before"]
            assert sum(figures["after"] for figures in report["kinds"].values()) == subject.kernel_total()
            grew[kind] = [verdict(report, address)[2] for address in places]

        # The kernel marks pages as lazily freed in batches, so some may still be own.
        lazy = grew["lazy"][1]
        assert 19 <= lazy <= 20, grew
        assert grew == {
            "own": [10, 20 - lazy, 0, 1],
            "shared": [0, 0, 4, 0],
            "files": [0, 0, 0, 2],
            "lazy": [0, lazy, 0, 0],
        }, grew


def a_free_and_an_allocation_are_never_a_certain_move():
    for verb in "map", "zero":
        with Subject() as subject:
            subject.fill(verb, place(0), 4 * MIB)
            first = subject.snap()
            subject.do("unmap", place(0), 4 * MIB)
            subject.fill(verb, place(1), 4 * MIB)
            report = json.loads(run("since", first, "--json"))
            assert verdict(report, place(1)) == ("old_anonymous", "moved", 0, ["guessed_move"]), verb


def a_buffer_that_only_moved_is_never_sure_growth():
    with Subject() as subject:
        subject.fill("map", place(0), 65 * MIB)
        first = subject.snap()
        subject.do("move", place(0), 64 * MIB, place(1), 128 * MIB)
        subject.do("unmap", place(0) + 64 * MIB, MIB)
        report = json.loads(run("since", first, "--json"))
        assert verdict(report, place(1)) == ("new_anonymous", "new", 64, ["may_have_moved"])


def starting_a_thread_loses_no_move():
    with Subject() as subject:
        subject.fill("map", place(0), 6 * MIB)
        first = subject.snap()
        subject.do("move", place(0), 6 * MIB, place(1), 12 * MIB)
        subject.do("thread")
        report = json.loads(run("since", first, "--json"))
        assert verdict(report, place(1)) == ("old_anonymous", "moved", 0, ["guessed_move"])


def regions_that_split_and_merge_while_they_are_read():
    with Subject() as subject:
        subject.fill("map", BASE, 4 * MIB)
        subject.do("churn", BASE, 4 * MIB)
        output = run("watch", subject.pid, "--every", "1ms", "--count", 40, "--json")
        for line in output.splitlines():
            for family in json.loads(line)["families"]:
                for member in family["members"]:
                    if any(BASE <= int(region["start"], 16) < place(1) for region in member["after"]):
                        assert member["growth"] == 0, member


def processes_that_end_or_exec():
    with Subject() as subject:
        first = subject.snap()
        subject.send("exec")
        while not os.readlink(f"/proc/{subject.pid}/exe").endswith("cat"):
            pass
        print("hello", file=subject.process.stdin, flush=True)
        subject.process.stdout.readline()  # Now cat is fully loaded.
        assert "started another program" in run("since", first, code=1)

        subject.process.kill()
        os.waitid(os.P_PID, subject.pid, os.WEXITED | os.WNOWAIT)  # This leaves a zombie.
        assert "has no memory" in run("since", first, code=1)
    assert "there's no process" in run("since", first, code=1)


def a_process_that_outlives_its_main_thread():
    with Subject() as subject:
        subject.send("retire")
        while Path(f"/proc/{subject.pid}/smaps").read_text():
            pass
        tasks = re.search(r"/proc/\d+/task", run("snap", subject.pid, "retired.json", code=1))
        assert tasks, "it should say where to find a thread that's still running"

        [thread] = set(os.listdir(tasks[0])) - {str(subject.pid)}
        run("snap", thread, "retired.json")
        subject.fill("map", BASE, 4 * MIB)
        report = json.loads(run("since", "retired.json", "--json"))
        assert verdict(report, BASE) == ("new_anonymous", "new", 4, [])


def however_a_process_ends_watch_says_so():
    endings = subprocess.Popen.kill, lambda process: process.stdin.close()
    for end, thread_count in itertools.product(endings, [0, 1, 8]):
        with Subject() as subject:
            subject.fill("map", BASE, 200 * MIB)  # Releasing this takes several intervals.
            for _ in range(thread_count):
                subject.do("thread")
            command = [PROGRAM, "watch", str(subject.pid), "--every", "1ms"]
            watch = subprocess.Popen(command, stdout=subprocess.PIPE, stderr=subprocess.PIPE, text=True)
            watch.stdout.readline()
            end(subject.process)
            report, reason = watch.communicate(timeout=60)
            assert watch.returncode == 1 and "\nRegions: " in report
            assert "has exited" in reason or "is exiting" in reason, reason


def a_snapshot_is_private_whatever_the_umask():
    with Subject() as subject:
        for umask, mode in (0, 0o600), (0o022, 0o600), (0o277, 0o400):
            name = f"umask-{umask:o}.json"
            subprocess.run([PROGRAM, "snap", str(subject.pid), name], umask=umask, check=True)
            assert os.stat(name).st_mode & 0o7777 == mode, name


def watch_reports_at_ctrl_c():
    with Subject() as subject:
        watch = subprocess.Popen([PROGRAM, "watch", str(subject.pid), "--every", "50ms"], stdout=subprocess.PIPE, text=True)
        assert watch.stdout.readline().startswith("Until")
        subject.fill("map", BASE, 12 * MIB)
        watch.send_signal(signal.SIGINT)
        assert re.search(r"\+12,288 +1\. New anonymous regions", watch.stdout.read())
        assert watch.wait() == 0


def saved_in(folder):
    return sorted(Path(folder).glob("*.json"))


def a_watch_can_be_gone_over_again():
    os.mkdir("night")
    os.symlink("night", "tonight")
    with Subject() as subject:
        options = "--json", "--only", "own"
        command = [PROGRAM, "watch", str(subject.pid), "--every", "50ms", "--save", "tonight/", *options]
        watch = subprocess.Popen(command, stdout=subprocess.PIPE, text=True)
        printed = ""
        for number in range(2):
            line = watch.stdout.readline()
            name = re.sub(r"[-:]|\.\d+", "", json.loads(line)["to"])
            assert os.stat(f"night/{name}.json").st_mode & 0o7777 == 0o600
            subject.fill("map", place(number), 12 * MIB)
            subject.fill("share", place(number + 2), 2 * MIB)
            printed += line
        watch.send_signal(signal.SIGINT)
        printed += watch.stdout.read()
        assert watch.wait() == 0

        files = saved_in("night")
        assert len(os.listdir("night")) == len(files) == len(printed.splitlines())
        assert run("diff", *files, *options) == printed
        assert verdict(json.loads(run("since", files[0], "--json")), place(3)) == ("shared_memory", "new", 2, [])


def watch_stops_when_its_folder_is_moved_away():
    os.mkdir("evening")
    with Subject() as subject:
        command = [PROGRAM, "watch", str(subject.pid), "--every", "1s", "--count", "30", "--save", "evening"]
        watch = subprocess.Popen(command, stdout=subprocess.PIPE, stderr=subprocess.PIPE, text=True)
        watch.stdout.readline()
        os.rename("evening", "moved")
        printed = watch.stdout.read()
        assert watch.wait() == 1 and "evening/" in watch.stderr.read()
        assert printed.endswith(run("diff", saved_in("moved")[0], saved_in("moved")[-1]))


def the_largest_map_is_saved():
    os.mkdir("largest")
    with Subject() as subject:
        subject.do("map", BASE, 65000 * 4096)
        for page in range(0, 65000, 2):
            subject.do("freeze", BASE + page * 4096, 4096)
        printed = run("watch", subject.pid, "--every", "1ms", "--count", 2, "--save", "largest")
        assert run("diff", *saved_in("largest")) == printed


def a_whole_night_is_compared():
    """Twelve hours, at the usual interval."""
    os.mkdir("long")
    with Subject() as subject:
        snapshot = Path(subject.snap()).read_text()
    for number in range(4321):
        taken = time.gmtime(1_800_000_000 + 10 * number)
        text = re.sub(r'(?<="taken":")[^"]*', time.strftime("%Y-%m-%dT%H:%M:%SZ", taken), snapshot)
        Path(time.strftime("long/%Y%m%dT%H%M%SZ.json", taken)).write_text(text)
    assert len(run("diff", *saved_in("long"), "--only", "own", "--json").splitlines()) == 4321


if not shutil.which("cc"):
    with open(os.environ["SKIP_FILE"], "w") as skip:
        skip.write("there's no C compiler to build the subject with")
    sys.exit()

subprocess.run(["cc", "-pthread", "-o", "subject", os.path.join(os.path.dirname(__file__), "subject.c")], check=True)
each_kind_of_change()
each_kind_of_memory()
a_free_and_an_allocation_are_never_a_certain_move()
a_buffer_that_only_moved_is_never_sure_growth()
starting_a_thread_loses_no_move()
regions_that_split_and_merge_while_they_are_read()
processes_that_end_or_exec()
a_process_that_outlives_its_main_thread()
however_a_process_ends_watch_says_so()
a_snapshot_is_private_whatever_the_umask()
watch_reports_at_ctrl_c()
a_watch_can_be_gone_over_again()
watch_stops_when_its_folder_is_moved_away()
the_largest_map_is_saved()
a_whole_night_is_compared()
