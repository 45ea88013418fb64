#!/bin/sh
# Runs the caller in C++ that tries small games over many seeds.
. test/common.sh

build choices -O2 cpp/tests/choices.cpp
"$out/choices"
