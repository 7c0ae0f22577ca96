#!/usr/bin/env python3
"""Checks that the trials that buyers save over time don't fill the server's memory.

slow/repeated_writes.py has a buyer's other large writes.
"""
from support.large_replies import check_repeating, save_trial

check_repeating(save_trial)
