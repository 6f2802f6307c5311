"""Linux's access lists, and a model of whom they let in, for access.py. It isn't a script."""
import os
import struct
from typing import NamedTuple, Optional

# A folder's two lists. The default list is what new files in it start with.
ACCESS, DEFAULT = "system.posix_acl_access", "system.posix_acl_default"

# Rights to a folder, as in one digit of a mode.
NO_RIGHTS, SEARCH, WRITE, READ = 0, 1, 2, 4
READ_ONLY = READ | SEARCH
UNREADABLE = WRITE | SEARCH
ALL_RIGHTS = READ | WRITE | SEARCH

# The kinds of entry in a list.
OWNER, USER, OWN_GROUP, GROUP, MASK, OTHER = 1, 2, 4, 8, 16, 32
NO_ID = 0xFFFFFFFF
HEADER = struct.pack("<I", 2)
ENTRY = struct.Struct("<HHI")  # its kind, its rights, and the user or group that it names


class Permissions(NamedTuple):
    mode: int
    group: int
    own_list: Optional[bytes]
    default_list: Optional[bytes]

    def has_lists(self):
        return bool(self.own_list or self.default_list)


def access_list(group, mask, other, users={}, groups={}, owner=ALL_RIGHTS):
    """Linux's form of a list. `users` and `groups` give the rights of those that it names."""
    entries = [(OWNER, owner, NO_ID), (OWN_GROUP, group, NO_ID), (MASK, mask, NO_ID)]
    entries += [(OTHER, other, NO_ID)]
    entries += [(USER, rights, user) for user, rights in users.items()]
    entries += [(GROUP, rights, named) for named, rights in groups.items()]
    entries.sort(key=lambda entry: (entry[0], entry[2]))
    return HEADER + b"".join(ENTRY.pack(*entry) for entry in entries)


def list_of(path, kind):
    return os.getxattr(path, kind) if kind in os.listxattr(path) else None


def permissions(path):
    stat = path.stat()
    return Permissions(stat.st_mode, stat.st_gid, list_of(path, ACCESS), list_of(path, DEFAULT))


def mode_of(owner, group=NO_RIGHTS, other=NO_RIGHTS):
    return owner << 6 | group << 3 | other


def rights_of(path, user, groups):
    """What Linux lets someone other than the owner do: each mix of read, write and search."""
    mode, own_group, own_list, _ = permissions(path)
    mask, other = mode >> 3 & ALL_RIGHTS, mode & ALL_RIGHTS
    if own_list and mask:
        entries = list(ENTRY.iter_unpack(own_list[len(HEADER) :]))
        as_user = [bits for tag, bits, named in entries if (tag, named) == (USER, user)]
        as_member = [
            bits
            for tag, bits, named in entries
            if (tag == OWN_GROUP and own_group in groups) or (tag == GROUP and named in groups)
        ]
        grants = [bits & mask for bits in as_user or as_member] or [other]
    else:
        grants = [mask if own_group in groups else other]
    mixes = range(ALL_RIGHTS + 1)
    return {wanted for wanted in mixes for bits in grants if wanted & bits == wanted}
