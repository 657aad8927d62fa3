// The part of a print server that builds its status page. Each argument is a job's name, and the
// page goes to standard output where a server would send it to a browser.
//
//     status_page [--limit BYTES] [NAME...]
#include <errno.h>
#include <stdio.h>
#include <stdlib.h>
#include "stencil_values.h"

#define COUNT(array) (sizeof(array) / sizeof *(array))

static const char page_source[] =
  "{{use head title=printer}}\n"
  "<h1>{{printer}}</h1>\n"
  "{{if jobs}}<table>\n"
  "<tr><th>Job<th>Name<th>State\n"
  "{{for job in jobs within 60000}}{{use job_row}}\n"
  "{{more count}}<tr><td colspan=\"3\">Jobs not shown: {{count}}\n{{end}}"
  "</table>{{else}}<p>No jobs are waiting.</p>{{end}}\n"
  "<p><a href=\"{{help_url}}\">Help</a></p>\n";

static const char head_source[] =
  "<!doctype html>\n"
  "<meta charset=\"utf-8\">\n"
  "<title>{{title}}</title>\n"
  "<style>body { font-family: sans-serif } th, td { padding: .3em 1em; text-align: left }</style>";

// The link has the job's number, since a whole name could use up the room for the other rows.
static const char job_row_source[] =
  "<tr><td>{{job.id}}"
  "<td><a href=\"/jobs/{{job.id}}\" title=\"Find {{job.name max 80}}\">{{job.name max 80}}</a>"
  "<td>{{if job.is_printing}}<b>Printing</b>{{else}}Waiting{{end}}";

enum { SOURCE_LIMIT = 1 << 20, DEFAULT_PAGE_LIMIT = 64 << 10 };

// Logs a message from the library, and frees it.
static void report(stencil_Text message) {
  fprintf(stderr, "status_page: %.*s\n", (int)message.size, message.data);
  stencil_drop_Text(&message);
}

// A server would do this once, as it starts.
static bool compile_page(stencil_Template *page) {
  stencil_Fragment fragments[] = {
    {.name = stencil_string("head"), .source = stencil_string(head_source)},
    {.name = stencil_string("job_row"), .source = stencil_string(job_row_source)},
  };
  stencil_Bytes schemes[] = {stencil_string("https"), stencil_string("ipps")};

  stencil_TemplateOrRefusal result =
    stencil_compile(stencil_string(page_source), (stencil_FragmentSlice){fragments, COUNT(fragments)},
                    (stencil_BytesSlice){schemes, COUNT(schemes)}, SOURCE_LIMIT);
  if (result.kind == stencil_TemplateOrRefusal_failed) {
    report(stencil_Refusal_describe(&result.failed));
    stencil_drop_Refusal(&result.failed);
    return false;
  }

  *page = result.ok;
  return true;
}

static bool send_page(const stencil_Template *page, stencil_Value jobs, uint64_t limit) {
  stencil_Field record[] = {
    stencil_field("printer", stencil_text("Second floor")),
    stencil_field("help_url", stencil_text("https://print.example/help")),
    stencil_field("jobs", jobs),
  };

  stencil_U8ListOrRenderError result =
    stencil_Template_render(page, (stencil_FieldSlice){record, COUNT(record)}, limit);
  if (result.kind == stencil_U8ListOrRenderError_failed) {
    report(stencil_RenderError_describe(&result.failed));
    stencil_drop_RenderError(&result.failed);
    return false;
  }

  bool is_sent = fwrite(result.ok.data, 1, result.ok.size, stdout) == result.ok.size && fflush(stdout) == 0;
  if (!is_sent) perror("status_page");
  stencil_drop_U8List(&result.ok);
  return is_sent;
}

static bool send_queue(const stencil_Template *page, char **names, size_t count, uint64_t limit) {
  stencil_Field (*fields)[3] = calloc(count, sizeof *fields);
  stencil_Value *jobs = calloc(count, sizeof *jobs);
  bool is_sent = false;
  if (count > 0 && (!fields || !jobs)) {
    perror("status_page");
  } else {
    for (size_t i = 0; i < count; i++) {
      fields[i][0] = stencil_field("id", stencil_number((int64_t)i + 1));
      fields[i][1] = stencil_field("name", stencil_text(names[i]));
      fields[i][2] = stencil_field("is_printing", stencil_flag(i == 0));
      jobs[i] = stencil_record(fields[i], COUNT(fields[i]));
    }
    is_sent = send_page(page, stencil_list(jobs, count), limit);
  }

  free(jobs);
  free(fields);
  return is_sent;
}

static bool parse_limit(const char *text, uint64_t *limit) {
  if (!text || !*text || text[strspn(text, "0123456789")]) return false;
  errno = 0;
  *limit = strtoull(text, NULL, 10);
  return errno == 0;
}

int main(int argc, char **argv) {
  uint64_t limit = DEFAULT_PAGE_LIMIT;
  int first = 1;
  if (argc > 1 && strcmp(argv[1], "--limit") == 0) {
    if (!parse_limit(argv[2], &limit)) {
      fputs("usage: status_page [--limit BYTES] [NAME...]\n", stderr);
      return 2;
    }
    first = 3;
  }

  stencil_Template page;
  if (!compile_page(&page)) return 1;
  bool is_sent = send_queue(&page, argv + first, (size_t)(argc - first), limit);
  stencil_drop_Template(&page);
  return is_sent ? 0 : 1;
}
