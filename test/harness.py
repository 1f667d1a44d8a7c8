"""What the scripts in this folder share. It has no #! line, so it isn't run as one of them."""
import contextlib
import os
import re
import resource
import subprocess

HOST = "127.0.0.1"
PORT = int(os.environ["PORT"])
MAX_CLIENTS = 5_000


def allow_files_for_a_full_server():
    """The server inherits this limit, and gives three quarters of its files to connections."""
    _, most_files = resource.getrlimit(resource.RLIMIT_NOFILE)
    resource.setrlimit(resource.RLIMIT_NOFILE, (2 * MAX_CLIENTS, most_files))


@contextlib.contextmanager
def running_server(*options):
    """Runs the built server until the block ends, and gives the block its process."""
    command = [os.environ["PROGRAM"], "--listen", f"{HOST}:{PORT}", *options]
    server = subprocess.Popen(command, stdout=subprocess.PIPE)
    try:
        assert server.stdout.readline().startswith(b"listening on"), "the server didn't start"
        yield server
    finally:
        server.kill()
        server.wait()


async def play_until(reader, writer, ending):
    """Starts a game, and moves as soon as it's asked, until a line starts with `ending`.

    Returns all that it's told.
    """
    writer.write(b"start\n")
    lines = [""]
    while not lines[-1].startswith(ending):
        line = (await reader.readline()).decode()
        assert line and "Sorry" not in line, line
        if match := re.match(r"Your move: (pick|place)", line):
            writer.write(f"{match[1]} {lines[-1].split()[0]}\n".encode())
        elif match := re.match(r"Your move: bet (\w+)", line):
            writer.write(f"bet {match[1]} 5 3\n".encode())
        lines.append(line)
    return "".join(lines)
