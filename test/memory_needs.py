#!/usr/bin/env python3
"""Checks that ordinary classes are counted in as little memory as they should be."""
from classes import THIRTY, TWENTY_EIGHT, TWENTY_SEVEN
from tool import ask, check

check(ask(THIRTY, "count"), (0, ["13847263966550 divisions"]))
check(ask(TWENTY_EIGHT, "count", "--memory", "336M"), (0, ["477525117060 divisions"]))
check(ask(TWENTY_SEVEN, "count", "--memory", "208M"), (0, ["113386780330 divisions"]))
