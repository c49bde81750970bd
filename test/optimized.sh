#!/bin/sh
# Runs all of the tests on optimized vector code, which is what users run.
exec stet test --optimized
