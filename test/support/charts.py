"""The text of the charts that several checks use."""
from pathlib import Path

PALLETIZER = (Path(__file__).resolve().parents[2] / "charts" / "palletizer.chart").read_text()


def resumable(within="10m"):
    text = PALLETIZER.replace("chart palletizer", "chart resumable")
    return text.replace("\ncounter ", f"\nresume within {within}\ncounter ")
