#!/usr/bin/env python3
"""Tries the built relay on real sockets, with a real clock and its largest sizes."""
import resource
import time

from suite import load, memory, resuming, speed, traffic


def main():
    _, most_files = resource.getrlimit(resource.RLIMIT_NOFILE)
    resource.setrlimit(resource.RLIMIT_NOFILE, (most_files, most_files))
    # As scripts of their own these would run side by side, and spoil each other's timing.
    for topic in [traffic, speed, load, resuming, memory]:
        began = time.monotonic()
        topic.run()
        print(f"{topic.__name__}: {time.monotonic() - began:.2f} s")


if __name__ == "__main__":
    main()
