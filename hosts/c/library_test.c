// Tests what only a C caller can show: ownership, null pointers, threads, small stacks and size.
#include <pthread.h>
#include <stdio.h>
#include <stdlib.h>
#include "stencil_values.h"

#define EXPECT(condition) expect(condition, #condition, __LINE__)

enum { MILLION = 1000000 };

static void expect(bool is_true, const char *what, int line) {
  if (is_true) return;
  fprintf(stderr, "library_test.c:%d: failed: %s\n", line, what);
  exit(1);
}

static bool equals(const void *data, size_t size, const char *expected) {
  return size == strlen(expected) && memcmp(data, expected, size) == 0;
}

// A part of a long string, which is some text and how many times it comes.
typedef struct { const char *text; size_t count; } Run;

// Returns the runs as one string, which the caller frees.
#define JOIN(...) join((Run[]){__VA_ARGS__, {NULL, 0}})

static char *join(const Run *runs) {
  size_t size = 0;
  for (const Run *run = runs; run->text; run++) size += strlen(run->text) * run->count;

  char *string = calloc(size + 1, 1), *end = string;
  EXPECT(string != NULL);
  for (const Run *run = runs; run->text; run++) {
    for (size_t i = 0; i < run->count; i++) end = stpcpy(end, run->text);
  }
  return string;
}

// Returns `count` copies of the item, which the caller frees.
static stencil_Value *copies(stencil_Value item, size_t count) {
  stencil_Value *items = malloc(count * sizeof *items);
  EXPECT(items != NULL);
  for (size_t i = 0; i < count; i++) items[i] = item;
  return items;
}

static stencil_TemplateOrRefusal compile(const char *source) {
  stencil_Bytes https = stencil_string("https");
  return stencil_compile(stencil_string(source), (stencil_FragmentSlice){NULL, 0},
                         (stencil_BytesSlice){&https, 1}, UINT64_MAX);
}

static stencil_Template compiled(const char *source) {
  stencil_TemplateOrRefusal result = compile(source);
  EXPECT(result.kind == stencil_TemplateOrRefusal_ok);
  return result.ok;
}

// Renders a record whose only field is v.
static stencil_U8ListOrRenderError render(const stencil_Template *page, stencil_Value value, uint64_t limit) {
  stencil_Field field = stencil_field("v", value);
  return stencil_Template_render(page, (stencil_FieldSlice){&field, 1}, limit);
}

// The page renders at a size limit of just its own size, and not with one byte less.
static void expect_page(const stencil_Template *page, stencil_Value value, const char *expected) {
  stencil_U8ListOrRenderError result = render(page, value, strlen(expected));
  EXPECT(result.kind == stencil_U8ListOrRenderError_ok);
  EXPECT(equals(result.ok.data, result.ok.size, expected));
  stencil_drop_U8List(&result.ok);

  result = render(page, value, strlen(expected) - 1);
  EXPECT(result.kind == stencil_U8ListOrRenderError_failed);
  EXPECT(result.failed.kind == stencil_RenderError_too_large);
  stencil_drop_RenderError(&result.failed);
}

static void expect_source_gives(const char *source, stencil_Value value, const char *expected) {
  stencil_Template page = compiled(source);
  expect_page(&page, value, expected);
  stencil_drop_Template(&page);
}

// `expected` is null if the page should be too large.
static void expect_in_little_memory(const char *source, stencil_Value value, const char *expected) {
  stencil_Template page = compiled(source);
  stencil_Heap heap = {.limit = 1 << 20};
  stencil_U8ListOrRenderError result;
  EXPECT(stencil_TRY(&heap, result = render(&page, value, 4096)) == stencil_RETURNED);
  if (expected) {
    EXPECT(result.kind == stencil_U8ListOrRenderError_ok);
    EXPECT(equals(result.ok.data, result.ok.size, expected));
  } else {
    EXPECT(result.kind == stencil_U8ListOrRenderError_failed);
    EXPECT(result.failed.kind == stencil_RenderError_too_large);
  }
  stencil_free_heap(&heap);
  stencil_drop_Template(&page);
}

static void test_a_template_outlives_its_source(void) {
  char *source = strdup("<a href='{{v}}'>{{v}}</a>");
  stencil_Template page = compiled(source);
  memset(source, 'x', strlen(source));
  free(source);

  expect_page(&page, stencil_text("javascript:<"), "<a href='#blocked'>javascript:&lt;</a>");
  expect_page(&page, stencil_number(-7), "<a href='-7'>-7</a>");
  stencil_drop_Template(&page);
}

static void test_any_bytes_are_a_value(void) {
  stencil_Template page = compiled("<a href='{{v}}'>{{v}}</a>");
  stencil_Value value = {.kind = stencil_Value_text, .text = {(const uint8_t *)"a\0\xff'", 4}};
  expect_page(&page, value, "<a href='a%00%FF%27'>a\uFFFD\uFFFD&#39;</a>");

  value.text = (stencil_Bytes){NULL, 0};
  expect_page(&page, value, "<a href=''></a>");
  stencil_drop_Template(&page);
}

static void test_errors_describe_themselves(void) {
  stencil_TemplateOrRefusal refused = compile("\n{{if v}}<a href='{{end}}");
  EXPECT(refused.kind == stencil_TemplateOrRefusal_failed);
  EXPECT(refused.failed.reason == stencil_Reason_branches_differ);
  stencil_Text message = stencil_Refusal_describe(&refused.failed);
  EXPECT(equals(message.data, message.size,
                "line 2, column 18: the branches of this block end in different markup contexts"));
  stencil_drop_Text(&message);
  stencil_drop_Refusal(&refused.failed);

  stencil_Template page = compiled("<p>{{v.name}}");
  stencil_U8ListOrRenderError result = render(&page, stencil_record(NULL, 0), 100);
  EXPECT(result.kind == stencil_U8ListOrRenderError_failed);
  message = stencil_RenderError_describe(&result.failed);
  EXPECT(equals(message.data, message.size, "the record has no v.name"));
  stencil_drop_Text(&message);
  stencil_drop_RenderError(&result.failed);
  stencil_drop_Template(&page);
}

typedef struct { const stencil_Template *page; int id; } Worker;

static void *render_repeatedly(void *argument) {
  const Worker *worker = argument;
  for (int round = 0; round < 2000; round++) {
    stencil_Value items[] = {stencil_number(worker->id), stencil_text("<"), stencil_number(round)};
    char expected[64];
    snprintf(expected, sizeof expected, "<li>%d<li>&lt;<li>%d", worker->id, round);
    expect_page(worker->page, stencil_list(items, 3), expected);
  }
  return NULL;
}

static void test_threads_share_a_template(void) {
  enum { COUNT = 8 };
  stencil_Template page = compiled("{{for item in v}}<li>{{item}}{{end}}");
  pthread_t threads[COUNT];
  Worker workers[COUNT];
  for (int i = 0; i < COUNT; i++) {
    workers[i] = (Worker){&page, i};
    EXPECT(pthread_create(&threads[i], NULL, render_repeatedly, &workers[i]) == 0);
  }
  for (int i = 0; i < COUNT; i++) EXPECT(pthread_join(threads[i], NULL) == 0);
  stencil_drop_Template(&page);
}

static void *use_deep_template(void *unused) {
  enum { DEPTH = 100000 };
  char *source = JOIN({"{{if v}}", DEPTH}, {"deep", 1}, {"{{end}}", DEPTH});
  expect_source_gives(source, stencil_flag(true), "deep");
  free(source);
  return unused;
}

static void run_on_stack(size_t size, void *(*run)(void *)) {
  pthread_attr_t attributes;
  pthread_t thread;
  EXPECT(pthread_attr_init(&attributes) == 0);
  EXPECT(pthread_attr_setstacksize(&attributes, size) == 0);
  EXPECT(pthread_create(&thread, &attributes, run, NULL) == 0);
  EXPECT(pthread_join(thread, NULL) == 0);
  pthread_attr_destroy(&attributes);
}

static void test_nesting_needs_no_stack(void) { run_on_stack(256 << 10, use_deep_template); }

static void *render_a_job(void *unused) {
  stencil_Field name = stencil_field("name", stencil_text("<"));
  stencil_Value job = stencil_record(&name, 1);
  expect_source_gives("{{for job in v}}{{job.name}}{{end}}", stencil_list(&job, 1), "&lt;");
  return unused;
}

static void test_the_stack_that_the_readme_asks_for(void) { run_on_stack(128 << 10, render_a_job); }

static void test_a_million_items(void) {
  stencil_Value *items = copies(stencil_text("a <b>"), MILLION);
  char *expected = JOIN({"<a href='/a%20%3Cb%3E'>a &lt;b&gt;</a>", MILLION});
  expect_source_gives("{{for item in v}}<a href='/{{item}}'>{{item}}</a>{{end}}",
                      stencil_list(items, MILLION), expected);
  free(expected);
  free(items);
}

static void test_a_huge_value_is_not_copied(void) {
  char *name = JOIN({"\"", 64 << 20});
  expect_in_little_memory("{{v}}", stencil_text(name), NULL);
  expect_in_little_memory("<a href='{{v}}'>", stencil_text(name), NULL);
  expect_in_little_memory("<a href='/{{v}}'>", stencil_text(name), NULL);
  free(name);
}

// The list is a million of `a` but for its last, `..`. Each of the others should write `/a`.
static void expect_huge_link(const char *source, const char *start, const char *end) {
  stencil_Value *items = copies(stencil_text("a"), MILLION);
  items[MILLION - 1] = stencil_text("..");
  char *expected = JOIN({start, 1}, {"/a", MILLION - 1}, {end, 1});
  expect_source_gives(source, stencil_list(items, MILLION), expected);
  free(expected);
  free(items);
}

static void test_a_huge_link_is_blocked_by_its_last_segment(void) {
  expect_huge_link("<a href='/jobs{{for item in v}}/{{item}}{{end}}'>", "<a href='#blocked/jobs", "/..'>");
}

static void test_a_huge_link_without_quotes_is_blocked(void) {
  expect_huge_link("<a href=http:/{{for item in v}}/a{{end}}>", "<a href=#blockedhttp:/", "/a>");
}

// Compiling again for each of these loops would take hours.
static void test_many_loops_may_end_in_an_ampersand(void) {
  enum { DEPTH = 100000 };
  char *source = JOIN({"{{for v in v}}<br>", DEPTH}, {"&{{end}}", DEPTH}, {".", 1});
  expect_source_gives(source, stencil_list(NULL, 0), ".");
  free(source);
}

// Only the outermost loop's next pass puts a space before the blank. As with an ampersand, compiling
// again for each loop would take hours.
static void test_many_loops_may_end_in_a_link_with_a_space(void) {
  enum { DEPTH = 100000 };
  char *source = JOIN({"<a href='a{{for v in v}}{{v}}", 1}, {"{{for v in v}}a", DEPTH},
                      {"'><a href=' {{end}}", DEPTH + 1}, {"'>", 1});
  stencil_TemplateOrRefusal refused = compile(source);
  EXPECT(refused.kind == stencil_TemplateOrRefusal_failed);
  EXPECT(refused.failed.reason == stencil_Reason_blank_after_space && refused.failed.column == 25);
  stencil_drop_Refusal(&refused.failed);
  free(source);
}

// The name comes to 48,000,000 bytes, both as text and in a link.
static void test_the_size_limit_bounds_memory_whatever_the_other_limits(void) {
  char *name = JOIN({"\xff", 16 * MILLION});
  stencil_Value item = stencil_text(name), items = stencil_list(&item, 1);

  expect_in_little_memory("{{v max 2}}", item, "\uFFFD…");
  expect_in_little_memory("{{v max 15000000}}", item, NULL);
  expect_in_little_memory("{{for x in v within 9}}{{x}}{{more n}}{{n}}{{end}}", items, "1");
  expect_in_little_memory("{{for x in v within 47999999}}{{x}}{{more n}}{{n}}{{end}}", items, "1");
  expect_in_little_memory("{{for x in v within 48000000}}{{x}}{{end}}", items, NULL);
  expect_in_little_memory("{{for x in v within 48000010}}<a href='{{x}}'>{{end}}.", items, ".");
  expect_in_little_memory("{{for x in v within 48000011}}<a href='{{x}}'>{{end}}.", items, NULL);
  free(name);
}

// Reading this name for each item would take hours.
static void test_a_million_huge_names_are_not_read(void) {
  char *name = JOIN({"\"", 16 << 20});
  stencil_Value *items = copies(stencil_text(name), MILLION);
  items[MILLION - 1] = stencil_text("a");
  expect_source_gives("{{for x in v within 60000}}{{x max 9}}<a href='/{{x}}'>{{x}}{{more n}}+{{n}}{{end}}",
                      stencil_list(items, MILLION), "a<a href='/a'>a+999999");
  free(items);
  free(name);
}

static void *use_deep_limits(void *unused) {
  enum { DEPTH = 20000 };
  char *source = JOIN({"{{for x in v max 1 within 4}}", DEPTH}, {"{{x}}", 1}, {"{{more n}}{{end}}", DEPTH});
  stencil_Value items[] = {stencil_text("deep"), stencil_text("next")};
  expect_source_gives(source, stencil_list(items, 2), "deep");
  free(source);
  return unused;
}

static void test_nested_limits_need_no_stack(void) { run_on_stack(128 << 10, use_deep_limits); }

// Passing over this white space for each row would take hours.
static void test_a_million_rows_do_not_pay_for_their_indentation(void) {
  Run indent = {" ", 16 << 20};
  char *source = JOIN(indent, {"{{- for x in v within 1000000 -}}", 1}, indent, {"{{- x}}", 1},
                      indent, {"{{- end -}}", 1}, indent, {".", 1});
  stencil_Value *items = copies(stencil_text("a"), MILLION);
  char *expected = JOIN({"a", MILLION}, {".", 1});
  expect_source_gives(source, stencil_list(items, MILLION), expected);
  free(expected);
  free(items);
  free(source);
}

int main(void) {
  test_a_template_outlives_its_source();
  test_any_bytes_are_a_value();
  test_errors_describe_themselves();
  test_threads_share_a_template();
  test_nesting_needs_no_stack();
  test_the_stack_that_the_readme_asks_for();
  test_a_million_items();
  test_a_huge_value_is_not_copied();
  test_a_huge_link_is_blocked_by_its_last_segment();
  test_a_huge_link_without_quotes_is_blocked();
  test_many_loops_may_end_in_an_ampersand();
  test_many_loops_may_end_in_a_link_with_a_space();
  test_the_size_limit_bounds_memory_whatever_the_other_limits();
  test_a_million_huge_names_are_not_read();
  test_nested_limits_need_no_stack();
  test_a_million_rows_do_not_pay_for_their_indentation();
  puts("library_test: passed");
}
