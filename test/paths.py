#!/usr/bin/env python3
"""Gives each command a folder whose path ends in a dot, which has to name the same store."""
import os

from pagestore import new_stores, output

for ending in ["/.", "/./.", "//.", "/./"]:
    new_stores()
    output(f"create db{ending} 3")
    output(f"replay {os.getcwd()}/A{ending} --rooms 3 --earlier 3")
    assert output(f"serve db{ending}", "save 0 0 0 A\n") == "ok\n"
    for command in ["status {}", "show {} 0", "recover {}"]:
        assert output(command.format(f"db{ending}")) == output(command.format("db"))
