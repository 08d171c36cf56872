#include "index_error.h"

#include <string.h>

#include "index_format.h"

const char *index_strerror(int error) {
  if (error == INDEX_ABSENT) return "the folder has no index";
  if (error == INDEX_DAMAGED) return "the index's file is damaged";
  if (error == INDEX_EXISTS) return "the folder already has an index";
  if (error == INDEX_WRONG_MARK) return "that isn't the index's newest mark";
  if (error == INDEX_USED_MARK) return "a replacement has already used up that mark";
  if (error == INDEX_SWAPPED) return "another index has taken the place of the one with that mark";
  if (error == INDEX_WRONG_PERMISSIONS) return "the index's mode or group has just changed";
  if (error == INDEX_NOT_A_DRAFT) {
    return "another file has the name " INDEX_DRAFT_NAME ", so move it away";
  }

  return strerror(error);
}
