"""Writes the CSV files of an office, for the other scripts."""
import csv
import os


def write(folder, name, headings, rows):
    """Writes folder/name.csv. The headings have spaces between them."""
    os.makedirs(folder, exist_ok=True)
    with open(f"{folder}/{name}.csv", "w", newline="") as file:
        csv.writer(file).writerows([headings.split(), *rows])
