#!/usr/bin/env python3
# Checks the table of formats against real codecs: a file with the longest side that a format allows
# has to be written and read back whole. libgd gives one interface to libavif, libwebp, libjpeg,
# libpng and its own GIF codec. Without it, this is skipped.

import ast
import ctypes
import ctypes.util
import os
import subprocess
import sys


class GdImage(ctypes.Structure):
    _fields_ = [("pixels", ctypes.c_void_p), ("width", ctypes.c_int), ("height", ctypes.c_int)]


def skip(reason):
    with open(os.environ["SKIP_FILE"], "w") as file:
        file.write(reason)
    sys.exit(0)


def call(name, result_type, *arguments):
    if not hasattr(gd, name):
        skip(f"libgd has no {name}")
    function = getattr(gd, name)
    function.restype = result_type
    return function(*arguments)


def reads_back(format, width, height):
    image = call("gdImageCreateTrueColor", ctypes.POINTER(GdImage), width, height)
    if not image:
        return False

    size = ctypes.c_int()
    default_quality = [-1] if format == "jpeg" else []
    data = call(f"gdImage{format.title()}Ptr", ctypes.POINTER(ctypes.c_char),
                image, ctypes.byref(size), *default_quality)
    if not data:
        return False

    decoded = call(f"gdImageCreateFrom{format.title()}Ptr", ctypes.POINTER(GdImage), size, data)
    return bool(decoded) and (decoded[0].width, decoded[0].height) == (width, height)


gd = ctypes.CDLL(ctypes.util.find_library("gd") or skip("libgd isn't installed"))
query = "Format.all.map(format => (format.name, format.max_side))"
printed = subprocess.check_output(["stet", "eval", "responsive.stet", query], text=True)
limits = dict(ast.literal_eval(printed.rpartition("=>")[2].strip()))
assert limits, "no formats were printed"

for format in limits:
    if not reads_back(format, 16, 16):
        skip(f"libgd was built without {format}")

failures = [
    f"a {width} x {height} {format} file can't be written and read back"
    for format, side in limits.items()
    for width, height in [(side, 1), (1, side)]
    if not reads_back(format, width, height)
]
sys.exit("\n".join(failures) or 0)
