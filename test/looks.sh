#!/bin/sh
# Runs the tests that read screenshots. They start a program, which a plain `stet test` may not.
exec stet test --browser --scripts site/src/looks.tests
