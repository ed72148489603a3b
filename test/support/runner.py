"""Finds and runs a script's tests."""
import sys

from .studio import Studio


def run_tests():
    """Calls each of the script's functions whose name starts with "test_", in order, with one Studio for all."""
    tests = {name: it for name, it in vars(sys.modules["__main__"]).items() if name.startswith("test_")}
    assert tests, "this script has no tests"
    with Studio() as studio:
        for name, test in tests.items():
            print(name.removeprefix("test_").replace("_", " "), flush=True)
            test(studio)
