"""What the scripts share. Each writes the files "periods" and "journal", and runs the program."""
import datetime
import os
import resource
import subprocess

# These are limits on processor time, which a busy machine hardly changes.
#
# The status mostly reads the files, so it shows how fast this machine is. Its limit only ends a
# run that's stuck.
STATUS_SECONDS = 120

# A trace that lists little milk should take about twice as long as the status at most, and this is
# double that. One that compared each hold with each milking took over 30 times as long.
TRACE_FACTOR = 4


def stamps_from(year):
    """Returns a function that gives the TIME that's so many hours after the start of that year."""
    def stamp(hour):
        moment = datetime.datetime(year, 1, 1) + datetime.timedelta(hours=hour)
        return moment.strftime("%Y-%m-%dT%H:%M:%SZ")

    return stamp


def command_line(command, *options):
    return [os.environ["PROGRAM"], command, "periods", "journal", *options]


def attempt(command, *options, cpu_seconds=None):
    """Returns the exit code, and the lines of standard output and of standard error."""
    def limit():
        if cpu_seconds is not None:
            resource.setrlimit(resource.RLIMIT_CPU, (cpu_seconds, cpu_seconds))

    args = command_line(command, *options)
    done = subprocess.run(args, capture_output=True, text=True, preexec_fn=limit)
    assert done.returncode >= 0, f"{command} got signal {-done.returncode}, with {cpu_seconds=}"
    return done.returncode, done.stdout.splitlines(), done.stderr.splitlines()


def run(command, *options, cpu_seconds=None):
    """Returns the lines of an answer, which has to come with no warning."""
    code, lines, errors = attempt(command, *options, cpu_seconds=cpu_seconds)
    assert (code, errors) == (0, []), (code, errors)
    return lines


def run_status_and_quick_trace(spare_seconds=0):
    """Returns the lines of both answers. Fails if the trace takes far longer than the status."""
    before = children_cpu_seconds()
    status = run("status", cpu_seconds=STATUS_SECONDS)
    seconds = children_cpu_seconds() - before

    rounded_up = int(TRACE_FACTOR * seconds) + 1  # The system's limit is in whole seconds.
    return status, run("trace", cpu_seconds=rounded_up + spare_seconds)


def children_cpu_seconds():
    times = os.times()
    return times.children_user + times.children_system


def collections_named(trace):
    return [line.split()[1] for line in trace if line.startswith("collection ")]
