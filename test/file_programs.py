#!/usr/bin/env python3
"""Has Python judge the programs that write over the client's file, trim it, split it or use its header.

They're judged as in whole_programs.py, and run apart so that neither script takes long.
"""
import sys

from programs import FILE_FAMILIES
from whole_programs import main

sys.exit(main(FILE_FAMILIES))
