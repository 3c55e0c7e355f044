"""Writes .npy files for the scripts, without NumPy."""
import array
import struct
import sys


def header(descr, shape, fortran_order=False):
    text = repr({"descr": descr, "fortran_order": fortran_order, "shape": tuple(shape)})
    text += " " * (-(len(text) + 11) % 64) + "\n"
    return b"\x93NUMPY\x01\x00" + struct.pack("<H", len(text)) + text.encode()


def encode(descr, values):
    packed = array.array({"f4": "f", "f8": "d", "i4": "i", "i8": "q"}[descr[1:]], values)
    if (descr[0] == ">") != (sys.byteorder == "big"):
        packed.byteswap()
    return packed.tobytes()


def save(path, descr, shape, values, fortran_order=False):
    with open(path, "wb") as file:
        file.write(header(descr, shape, fortran_order) + encode(descr, values))
