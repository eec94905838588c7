"""What the Python scripts here share. It has no #! line, so it isn't run as a test."""
import array
import contextlib
import glob
import os
import struct
import subprocess

MAGIC = b"NBR1"
HEADER = struct.Struct("<4s8HI")  # The fields of README.md's table, in order.


def run(*args, timeout=20):
    return subprocess.check_output([os.environ["PROGRAM"], *args], text=True, timeout=timeout)


def simulate_sweep(setting, width, height):
    """Puts the frames of one setting, such as iso200-high, in the folder `sweep`."""
    # This is only set-up. The unoptimized build that a quick test uses can take over 20 s for it.
    run("simulate", "--out", "all", "--width", str(width), "--height", str(height), timeout=None)
    for name in glob.glob(f"all/{setting}-*"):
        os.renames(name, f"sweep/{os.path.basename(name)}")


def write_pair(width, height, white, mosaic, first, second):
    """Writes a lit pair as a.raw and b.raw."""
    for name, pixels in ("a.raw", first), ("b.raw", second):
        with open(name, "wb") as file:
            file.write(HEADER.pack(MAGIC, width, height, 0, white, mosaic, 100, 0, 1, 1000))
            file.write(array.array("H", pixels).tobytes())


def write_list(places):
    with open("bad.txt", "w") as file:
        file.writelines(f"{x},{y}\n" for x, y in places)


class Frame:
    """A frame's levels and pixels. `frame[x, y]` is one pixel."""

    def __init__(self, contents):
        fields = HEADER.unpack_from(contents)
        _, self.width, self.height, self.black, self.white, *self.rest = fields
        self.pixels = array.array("H", contents[HEADER.size:])

    def __getitem__(self, place):
        x, y = place
        return self.pixels[y * self.width + x]

    def __setitem__(self, place, value):
        x, y = place
        self.pixels[y * self.width + x] = value

    def rescale(self, change):
        """Changes the levels and every pixel alike."""
        self.black, self.white = change(self.black), change(self.white)
        self.pixels = array.array("H", map(change, self.pixels))

    def encode(self):
        header = HEADER.pack(MAGIC, self.width, self.height, self.black, self.white, *self.rest)
        return header + self.pixels.tobytes()


@contextlib.contextmanager
def editing(name):
    """Gives a file's Frame, and then writes it back."""
    with open(name, "r+b") as file:
        frame = Frame(file.read())
        yield frame
        file.seek(0)
        file.write(frame.encode())
