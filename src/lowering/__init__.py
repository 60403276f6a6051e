"""Turns Python scripts into the steps that steps.stet describes."""
