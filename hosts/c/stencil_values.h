// Shorthand for the values that stencil.h takes. Nothing here copies or allocates, so what you pass
// has to last until the call that reads it returns.
#ifndef STENCIL_VALUES_H
#define STENCIL_VALUES_H

#include <string.h>
#include "stencil.h"

static inline stencil_Bytes stencil_string(const char *string) {
  return (stencil_Bytes){(const uint8_t *)string, strlen(string)};
}

static inline stencil_Value stencil_text(const char *string) {
  return (stencil_Value){.kind = stencil_Value_text, .text = stencil_string(string)};
}

static inline stencil_Value stencil_number(int64_t number) {
  return (stencil_Value){.kind = stencil_Value_number, .number = number};
}

static inline stencil_Value stencil_flag(bool flag) {
  return (stencil_Value){.kind = stencil_Value_flag, .flag = flag};
}

static inline stencil_Value stencil_list(const stencil_Value *items, size_t count) {
  return (stencil_Value){.kind = stencil_Value_list, .list = {items, count}};
}

static inline stencil_Value stencil_record(const stencil_Field *fields, size_t count) {
  return (stencil_Value){.kind = stencil_Value_record, .record = {fields, count}};
}

static inline stencil_Field stencil_field(const char *name, stencil_Value value) {
  return (stencil_Field){.name = stencil_string(name), .value = value};
}

#endif
