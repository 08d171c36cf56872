// The index's functions return 0, an errno value, or one of these.
#pragma once

enum {
  INDEX_ABSENT = -1,
  INDEX_DAMAGED = -2,
  INDEX_EXISTS = -3,
  INDEX_NOT_A_DRAFT = -4,
  INDEX_WRONG_MARK = -5,
  INDEX_USED_MARK = -6,
  INDEX_SWAPPED = -7,
  INDEX_WRONG_PERMISSIONS = -8,
  INDEX_TRY_AGAIN = -9,  // This goes no further than index_catch_up.
};

const char *index_strerror(int error);
