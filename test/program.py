"""Runs the built program, $PROGRAM. The scripts count days from its earliest moving day."""
import datetime
import json
import os
import subprocess

EARLIEST = datetime.date(2027, 3, 1)


def day(offset):
    return str(EARLIEST + datetime.timedelta(offset))


def offset(date):
    return (datetime.date.fromisoformat(date) - EARLIEST).days


def run(document, *options):
    printed = subprocess.run(
        [os.environ["PROGRAM"], "--json", "--earliest", day(0), *options],
        input=json.dumps(document).encode(),
        stdout=subprocess.PIPE,
        check=True,
    )
    return json.loads(printed.stdout)
