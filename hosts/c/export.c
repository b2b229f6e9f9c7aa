// A small export tool. It pushes standard input through the filter, and writes the result to
// standard output and the queries to standard error.
#include <stdio.h>
#include <string.h>
#include "punctuate.h"

enum { EXIT_DONE = 0, EXIT_QUERIED = 1, EXIT_FAILED = 2 };

_Static_assert(punctuate_Concern_unclosed_speech == 0 && punctuate_Concern_unopened_speech == 1 &&
               punctuate_Concern_unclosed_verbatim == 2 && punctuate_Concern_doubtful_quote == 3 &&
               punctuate_Concern_split_pause == 4 && punctuate_Concern_overruled_code == 5 &&
               punctuate_Concern_doubtful_apostrophe == 6,
               "callers rely on the concerns' numbers");

static const char usage[] =
  "usage: export [OPTION]... < draft > book\n"
  "  --quotes=double-first|single-first|as-typed\n"
  "  --dashes=closed-em|spaced-en|spaced-em\n"
  "  --ellipses=one-character|spaced-dots\n"
  "  --elisions=WORDS   more words that take an apostrophe, as in \"'ome comin' Bros.'\",\n"
  "                     and built-in ones to take off the list, as in -cause\n"
  "  --line-paragraphs  each line is a paragraph\n";

static bool read_options(int count, char **args, punctuate_Style *style, const char **elisions) {
  for (int i = 1; i < count; i++) {
    const char *arg = args[i];
    if (!strcmp(arg, "--quotes=double-first")) style->quotes = punctuate_QuoteStyle_double_first;
    else if (!strcmp(arg, "--quotes=single-first")) style->quotes = punctuate_QuoteStyle_single_first;
    else if (!strcmp(arg, "--quotes=as-typed")) style->quotes = punctuate_QuoteStyle_as_typed;
    else if (!strcmp(arg, "--dashes=closed-em")) style->dashes = punctuate_DashStyle_closed_em;
    else if (!strcmp(arg, "--dashes=spaced-en")) style->dashes = punctuate_DashStyle_spaced_en;
    else if (!strcmp(arg, "--dashes=spaced-em")) style->dashes = punctuate_DashStyle_spaced_em;
    else if (!strcmp(arg, "--ellipses=one-character")) style->ellipses = punctuate_EllipsisStyle_one_character;
    else if (!strcmp(arg, "--ellipses=spaced-dots")) style->ellipses = punctuate_EllipsisStyle_spaced_dots;
    else if (!strcmp(arg, "--line-paragraphs")) style->paragraphs = punctuate_Paragraphs_every_line;
    else if (!strncmp(arg, "--elisions=", 11)) *elisions = arg + 11;
    else return false;
  }
  return true;
}

static void print_query(const punctuate_Query *query) {
  punctuate_Text message = punctuate_Query_message(query);
  fprintf(stderr, "%lld:%lld: %.*s\n", (long long)query->at.line, (long long)query->at.column,
          (int)message.size, message.data);
  punctuate_drop_Text(&message);
}

// Writes out what a call returned, and frees it. Returns false if the call failed.
static bool deliver(punctuate_OutputOrNotUtf8 result, size_t *query_count) {
  if (result.kind == punctuate_OutputOrNotUtf8_failed) {
    fprintf(stderr, "export: the draft isn't UTF-8 at byte %lld\n", (long long)result.failed.offset);
    return false;
  }

  if (result.ok.text.size > 0) fwrite(result.ok.text.data, 1, result.ok.text.size, stdout);
  for (size_t i = 0; i < result.ok.queries.size; i++) print_query(&result.ok.queries.data[i]);
  *query_count += result.ok.queries.size;
  punctuate_drop_Output(&result.ok);
  return true;
}

static bool push_draft(punctuate_Filter *filter, size_t *query_count) {
  uint8_t chunk[4096];
  size_t size;
  while ((size = fread(chunk, 1, sizeof chunk, stdin)) > 0) {
    if (!deliver(punctuate_Filter_push(filter, (punctuate_Bytes){chunk, size}), query_count)) return false;
  }

  if (ferror(stdin)) perror("export: can't read the draft");
  return !ferror(stdin);
}

int main(int count, char **args) {
  punctuate_Style style = {0};
  const char *elisions = "";
  if (!read_options(count, args, &style, &elisions)) {
    fputs(usage, stderr);
    return EXIT_FAILED;
  }

  punctuate_Bytes words = {(const uint8_t *)elisions, strlen(elisions)};
  punctuate_FilterOrBadElision made = punctuate_Filter_new(&style, words);
  if (made.kind == punctuate_FilterOrBadElision_failed) {
    fprintf(stderr, "export: elision %lld isn't a word to add, as in 'ome, comin' or Bros.', "
            "or a built-in one to take off, as in -cause\n", (long long)made.failed.index + 1);
    return EXIT_FAILED;
  }

  punctuate_Filter filter = made.ok;
  size_t query_count = 0;
  if (!push_draft(&filter, &query_count)) {
    punctuate_drop_Filter(&filter);
    return EXIT_FAILED;
  }
  if (!deliver(punctuate_Filter_finish((punctuate_FilterTaken){&filter}), &query_count)) return EXIT_FAILED;

  if (fflush(stdout) != 0 || ferror(stdout)) {
    perror("export: can't write the result");
    return EXIT_FAILED;
  }
  return query_count > 0 ? EXIT_QUERIED : EXIT_DONE;
}
