#!/bin/sh
# Builds the package for JavaScript and Python, and calls it from each.
set -e

stet build --lib js popover.stet -o dist/js
node hosts/check.mjs
node hosts/rounding.mjs

rm -rf dist/python dist/site-packages
stet build --lib python popover.stet -o dist/python
python3 -m zipfile -e dist/python/*.whl dist/site-packages
PYTHONPATH=dist/site-packages python3 -B hosts/check.py
