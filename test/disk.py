"""A model of what a disk could keep through a power cut."""
import itertools
import os

from harness import new_folder

SECTOR = 512


def mixtures(old, new):
    """All that a file could hold if it had `old` when it was last synced, and has `new` now."""
    size = max(len(old), len(new))
    padded = [contents.ljust(size, b"\0") for contents in (old, new)]
    sectors = [{contents[at : at + SECTOR] for contents in padded} for at in range(0, size, SECTOR)]
    for choice in itertools.product(*sectors):
        yield from (b"".join(choice)[: len(contents)] for contents in (old, new))


class Disk:
    """Follows a new folder. A power cut keeps what was synced, and any sectors of the rest."""

    def __init__(self):
        self.folder = new_folder()
        self.synced_contents = {}  # By inode.
        self.last_contents = {}
        self.synced_inode = None  # The file that was named "digests" when the folder was synced.

    def inode(self):
        file = self.folder / "digests"
        return file.stat().st_ino if file.exists() else None

    def contents(self):
        """A file that has been replaced keeps what it last had, since a cut can bring it back."""
        self.last_contents |= {file.stat().st_ino: file.read_bytes() for file in self.folder.iterdir()}
        return self.last_contents

    def sync(self, descriptor):
        inode = os.fstat(descriptor).st_ino
        if inode == self.folder.stat().st_ino:
            self.synced_inode = self.inode()
        else:
            self.synced_contents[inode] = self.contents()[inode]

    def after_power_cut(self):
        """All that the index's file could hold after a cut now. None means that it's not there."""
        possible = set()
        for inode in {self.inode(), self.synced_inode}:
            if inode is None:
                possible.add(None)
            else:
                possible.update(mixtures(self.synced_contents.get(inode, b""), self.contents()[inode]))
        return possible
