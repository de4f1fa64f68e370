#!/usr/bin/env python3
"""Audits the built program on a large and a huge cookbook, and with the most weeks and rounds."""
import sys

sys.dont_write_bytecode = True
from audit import DEMO, audit, random_kitchen
from kitchens import keen_cook

audit(keen_cook(), 10)
audit(random_kitchen(1000, 5000), 100)
audit(DEMO.read_text(), 3, "--rounds", "100")
