#!/usr/bin/env python3
"""Runs $PROGRAM on large and long mailboxes that Python's own mail library wrote."""
import base64
import hashlib
import mailbox
import os
import random
import subprocess
from email.message import EmailMessage

SEPARATOR = b"From ops@registry.example Thu Jan  7 06:00:00 2027\n"


def run(*arguments):
    return subprocess.run([os.environ["PROGRAM"], *arguments], check=True, capture_output=True).stdout


def snapshot(serial, lines):
    return "\n".join([f"serial {serial}", *lines, "end of snapshot", ""]).encode()


def write_mailbox(path, files, files_per_mail=1):
    box = mailbox.mbox(path)
    for first in range(0, len(files), files_per_mail):
        message = EmailMessage()
        message["From"] = "Registry <ops@registry.example>"
        message.set_content("From the registry, with a snapshot attached.")
        for file in files[first:first + files_per_mail]:
            message.add_attachment(file, maintype="application", subtype="octet-stream", filename="dump")
        box.add(message)
    box.close()


def check_large_snapshots(record_count):
    rng = random.Random(1)
    records = {f"name{n}.example": f"ns{n % 97}.host.example" for n in range(record_count)}
    files, expected = [], {}
    for serial in [2**32 - 2, 2**32 - 1, 0]:
        for index, key in enumerate(rng.sample(list(records), 200)):
            if index % 2:
                records[key] = f"moved{serial}.example"
            else:
                records[f"new-{key}"] = records.pop(key)
        lines = [f"{key} {value}" for key, value in records.items()]
        rng.shuffle(lines)
        files.append(snapshot(serial, lines))
        expected[serial] = snapshot(serial, sorted(lines))

    write_mailbox("large.mbox", files[::-1])
    assert run("ingest", "large", "large.mbox").endswith(b"3 stored, 0 duplicate, 0 refused\n")
    for serial, text in expected.items():
        assert run("rebuild", "large", "--serial", str(serial)) == text, serial

    # It has 100 each of additions, deletions and changes, and three lines around them.
    with open("large/journal-000002") as journal:
        assert len(journal.readlines()) == 303


def check_huge_mail():
    # The mail is over 256 MiB, which is where the mbox reader stops unless it's told otherwise.
    file = snapshot(1, [f"key{n:04} {'x' * 100_000}" for n in range(2_000)])
    with open("huge.mbox", "wb") as box:
        box.write(SEPARATOR)
        box.write(b"Content-Disposition: attachment\nContent-Transfer-Encoding: base64\n\n")
        box.write(base64.encodebytes(file))
    assert os.path.getsize("huge.mbox") > 256 << 20
    assert run("ingest", "huge", "huge.mbox").endswith(b"1 stored, 0 duplicate, 0 refused\n")
    assert run("rebuild", "huge") == file


def check_one_mail_with_many_snapshots(snapshot_count):
    # They should take about as long as they do in a mail each.
    lines = [f"name{n}.example ns{n % 97}.host.example" for n in range(3_000)]
    files = [snapshot(serial, lines) for serial in range(snapshot_count)]
    write_mailbox("apart.mbox", files)
    write_mailbox("together.mbox", files, files_per_mail=snapshot_count)
    seconds = {}
    for name in ["apart", "together"]:
        start = os.times().children_user
        totals = run("ingest", name, f"{name}.mbox").splitlines()[-1]
        seconds[name] = os.times().children_user - start
        assert totals == b"%d stored, 0 duplicate, 0 refused" % snapshot_count
    assert seconds["together"] < 5 * seconds["apart"], seconds

    # So should counting their deletions.
    os.rename("together.mbox", "counted.mbox")
    _, counting = ingest_under_policy("counted", "max-delete 0%", totals.decode())
    assert counting < 5 * seconds["apart"], (counting, seconds)


def check_long_history(mail_count):
    # The serials go around the circle many times, and each pair of mails arrives swapped.
    files = [snapshot(n * 100_000_007 % 2**32, [f"key{n % 5} {n}"]) for n in range(mail_count)]
    write_mailbox("long.mbox", [files[n ^ 1] for n in range(mail_count)])
    assert run("ingest", "long", "long.mbox").endswith(b"%d stored, 0 duplicate, 0 refused\n" % mail_count)
    assert run("ingest", "long", "long.mbox") == b"0 stored, %d duplicate, 0 refused\n" % mail_count
    assert len(run("verify", "long").splitlines()) == mail_count
    for number in [0, 1, mail_count // 2, mail_count - 1]:
        assert run("rebuild", "long", "--journal", str(number)) == files[number], number


def ingest_under_policy(name, policy, totals, *options):
    """Returns the lines that it printed, and the time that it took."""
    os.makedirs(name, exist_ok=True)
    with open(f"{name}/policy", "w") as file:
        file.write(policy)
    start = os.times().children_user
    command = [os.environ["PROGRAM"], "ingest", *options, name, f"{name}.mbox"]
    result = subprocess.run(command, capture_output=True, text=True)
    lines = result.stdout.splitlines()
    assert lines[-1:] == [totals], (lines[-1:], result.stderr)
    assert result.returncode == (4 if totals.endswith("held") else 0)
    return lines, os.times().children_user - start


def check_large_deletion(record_count):
    lines = sorted(f"name{n}.example ns{n % 97}.host.example" for n in range(record_count))
    tenth = record_count // 10
    files = [snapshot(1, lines), snapshot(2, lines[tenth + 1:]), snapshot(3, lines[tenth + 2:])]
    write_mailbox("cut.mbox", files)
    policy = "sender ops@registry.example\nmax-jump 2\nmax-delete 10%\n"
    digest = hashlib.sha256(files[1]).hexdigest()
    report, _ = ingest_under_policy("cut", policy, "1 stored, 0 duplicate, 0 refused, 2 held")
    assert report[1].endswith(f"serial 2 deletes {tenth + 1} of {record_count} records, sha256 {digest}")

    journal = run("preview", "cut", "cut.mbox", digest)
    ingest_under_policy("cut", policy, "2 stored, 1 duplicate, 0 refused", "--accept", digest)
    with open("cut/journal-000001", "rb") as stored:
        assert stored.read().partition(b"\n")[2] == journal
    assert run("rebuild", "cut") == files[2]


def check_many_held(mail_count):
    # Each one that's held may change the order of the rest, which mustn't make this take minutes.
    serials = list(range(1, mail_count + 1))
    shuffled = random.Random(1).sample(serials, mail_count)
    for name, order in [("rising", serials), ("falling", serials[::-1]), ("shuffled", shuffled)]:
        files = [snapshot(0, ["a 1"])] + [snapshot(serial, ["b 1"]) for serial in order]
        with open(f"{name}.mbox", "wb") as box:  # Python's library is too slow for so many.
            box.writelines(SEPARATOR + b"Content-Disposition: attachment\n\n%s\n" % file for file in files)
        totals = f"1 stored, 0 duplicate, 0 refused, {mail_count} held"
        _, seconds = ingest_under_policy(name, "max-delete 50%", totals)
        assert seconds < 30, (name, seconds)


def check_much_known_trouble(mail_count):
    # Half of these are cut short, and half have the base copy's serial.
    files = [snapshot(0, [f"a {n}"]) if n % 2 == 0 else b"serial 1\n" for n in range(mail_count + 1)]
    with open("known.mbox", "wb") as box:
        for n, file in enumerate(files):
            box.write(SEPARATOR + b"Message-ID: <%d@r>\nContent-Disposition: attachment\n\n%s\n" % (n, file))
    arguments = ["ingest", "known", "known.mbox", "--new-only"]
    first = subprocess.run([os.environ["PROGRAM"], *arguments], capture_output=True)
    assert first.returncode == 1 and len(first.stderr.splitlines()) == mail_count
    assert run(*arguments) == b"0 stored, 1 duplicate, 0 refused, %d known\n" % mail_count


def check_hostile_mail(repeats):
    with open("hostile.mbox", "wb") as box:
        box.write(SEPARATOR + b"From: ops@r\nContent-Disposition: attachment\n\n%s\n" % snapshot(1, ["a 1"]))
        box.write(SEPARATOR + b"From: eve@x\n" + b"X-Pad: %092d\n" % 0 * 900 + b"\n")
        box.write(b"begin 644 x\n#86)C\n`\nend\nt\n" * repeats)
    result = subprocess.run([os.environ["PROGRAM"], "ingest", "hostile", "hostile.mbox"], capture_output=True)
    assert result.returncode == 1 and result.stdout.endswith(b"1 stored, 0 duplicate, 1 refused\n")
    assert result.stderr.startswith(b'refused mail 2 from "eve@x": it\'s damaged: '), result.stderr


check_large_snapshots(int(os.environ.get("RECORDS", 200_000)))
check_huge_mail()
check_one_mail_with_many_snapshots(300)
check_long_history(int(os.environ.get("MAILS", 500)))
check_large_deletion(int(os.environ.get("RECORDS", 200_000)))
check_many_held(10_000)
check_much_known_trouble(100_000)
check_hostile_mail(200_000)
