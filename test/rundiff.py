"""Runs the built program for the scripts."""
import os
import subprocess


def run(*arguments, cores=None):
    """Returns the finished process, with its output as text. By default it gets all the cores."""
    env = os.environ if cores is None else os.environ | {"STET_CORES": str(cores)}
    return subprocess.run([os.environ["PROGRAM"], *arguments], capture_output=True, text=True, env=env)
