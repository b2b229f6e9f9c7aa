"""Tests the library through the C export tool, whose path is in EXPORT."""

import os
import subprocess
import unittest


def export(draft, *options):
    """Returns the tool's exit code, its output and its messages."""
    data = draft if isinstance(draft, bytes) else draft.encode()
    run = subprocess.run([os.environ["EXPORT"], *options], input=data, capture_output=True, timeout=120)
    return run.returncode, run.stdout.decode(), run.stderr.decode()


class ExportTest(unittest.TestCase):
    def test_an_empty_draft(self):
        self.assertEqual(export(""), (0, "", ""))

    def test_characters_that_straddle_chunks(self):
        draft = "é€𝄞\0\r\n\r\n" * 5000
        self.assertEqual(export(draft), (0, draft, ""))

    def test_a_draft_that_is_not_utf8(self):
        message = "export: the draft isn't UTF-8 at byte 3\n"
        self.assertEqual(export(b"caf\xe9 noir"), (2, "", message))
        self.assertEqual(export(b"caf\xc3"), (2, "", message))

    def test_a_draft_that_cannot_be_read(self):
        folder = os.open(".", os.O_RDONLY)
        self.addCleanup(os.close, folder)
        run = subprocess.run([os.environ["EXPORT"]], stdin=folder, capture_output=True, timeout=120)
        self.assertEqual(run.returncode, 2)
        self.assertRegex(run.stderr.decode(), "^export: can't read the draft")

    @unittest.skipUnless(os.path.exists("/dev/full"), "this system has no full device")
    def test_a_result_that_cannot_be_written(self):
        with open("/dev/full", "wb") as full:
            run = subprocess.run([os.environ["EXPORT"]], input=b"So.", stdout=full, stderr=subprocess.PIPE, timeout=120)
        self.assertEqual(run.returncode, 2)
        self.assertRegex(run.stderr.decode(), "^export: can't write the result")

    def test_house_styles(self):
        draft = "\"'Tis 'ome--so... 'sweet.'\"\n"
        self.assertEqual(export(draft, "--elisions=ome"), (0, "“’Tis ’ome—so… ‘sweet.’”\n", ""))
        british = ["--quotes=single-first", "--dashes=spaced-en", "--ellipses=spaced-dots", "--elisions=ome"]
        self.assertEqual(export(draft, *british), (0, "‘’Tis ’ome – so\xa0.\xa0.\xa0. “sweet.”’\n", ""))

    def test_typed_quotes_and_a_paragraph_on_each_line(self):
        options = ["--quotes=as-typed", "--dashes=spaced-em", "--line-paragraphs"]
        book = "‘Wait — no.’\n“Go.\nHe left.\n"
        message = "2:1: This speech never closes. Where does it end?\n"
        self.assertEqual(export("'Wait--no.'\n\"Go.\nHe left.\n", *options), (1, book, message))

    def test_queries(self):
        messages = (
            "1:4: This speech never closes. Where does it end?\n"
            "3:5: This quote closes a speech that never opened. Where does it begin?\n"
            "3:7: This verbatim passage never closes, so nothing after it was converted.\n"
        )
        self.assertEqual(export('So "go.\n\nNow." {"'), (1, 'So “go.\n\nNow.” {"', messages))

    def test_queries_about_guesses(self):
        messages = (
            "1:10: This mark was taken to close a quotation. Type \\>' if it does, or \\' if it's an apostrophe. "
            "After a number, put \\> before it if it does, or \\# if it's a prime.\n"
            "2:1: This pause was left as typed. Type ... or --, which a line wrap can't break.\n"
        )
        self.assertEqual(export("The 'dogs' ran\n- or walked."), (1, "The “dogs” ran\n- or walked.", messages))

    def test_a_doubtful_apostrophe(self):
        message = "1:8: This mark was taken for an apostrophe. Type \\' if it is, or \\<' or \\>' if it's a quote.\n"
        self.assertEqual(export("'Well, 'spect so.'"), (1, "“Well, ’spect so.”", message))

    def test_spaces_between_sentences(self):
        message = "1:13: This speech never closes. Where does it end?\n"
        self.assertEqual(export('It rained.  "Come in.'), (1, "It rained. “Come in.", message))

    def test_codes(self):
        message = "1:23: This code was ignored, since it's on a listed elision. The word can be taken off the list.\n"
        self.assertEqual(export(r"The 'dogs\>' ran at \<'em."), (1, "The “dogs” ran at ’em.", message))

    def test_list_entries(self):
        self.assertEqual(export("'Cause I'm comin'.'", "--elisions=-cause comin'"), (0, "“Cause I’m comin’.”", ""))

    def test_a_bad_elision(self):
        message = (
            "export: elision 2 isn't a word to add, as in 'ome, comin' or Bros.', "
            "or a built-in one to take off, as in -cause\n"
        )
        self.assertEqual(export("", "--elisions=ome a,b"), (2, "", message))
        self.assertEqual(export("", "--elisions='ome -horse"), (2, "", message))
        self.assertEqual(export("", b"--elisions=ome \xe9"), (2, "", message))

    def test_an_unknown_option(self):
        code, text, messages = export("", "--help")
        self.assertEqual((code, text), (2, ""))
        self.assertTrue(messages.startswith("usage:"))

    def test_a_very_long_novel(self):
        draft = "\"'Tis the boys' -- well... 'hat,'\nhe said.\n\n\"Yes.\"\n\n"
        book = "“’Tis the boys’—well… ‘hat,’\nhe said.\n\n“Yes.”\n\n"
        self.assertTrue(export(draft * 200_000) == (0, book * 200_000, ""))

    def test_huge_paragraphs(self):
        """Any of these would time out if the work grew with the square of a paragraph's size."""
        units = ["'", '"', " ", "-", "- ", "-- ", ". ", "*", "*'", "'*_", "*--", "s' ", "1'1\"", " \"a 'b", "{", "{}"]
        unclosed_speeches = [", \"A, 'B", ", \"A 'b' c", ", \"A, 'b, \"5'10\" c' d", ", 'A \"b, 'c 12\" d"]
        queried = [" 'Dogs'", "\n.", "\n. .", "\n-", "\n- a", ", 'A, 'b", " - 'b", " 'B goin' -"]
        coded = ["\\", "\\'", "\\<'", '\\>"', "\\#'", " \\<'tis"]
        gaps = [".  ", "?)  ", ")  ", ".  ...", '--"  ', ".  .\xa0."]
        for unit in units + unclosed_speeches + queried + coded + gaps:
            with self.subTest(unit):
                code, book, _ = export("a" + unit * 300_000 + "b", "--dashes=spaced-en")
                self.assertEqual((code in (0, 1), book[0], book[-1]), (True, "a", "b"))
                self.assertTrue(export(book, "--dashes=spaced-en")[1] == book)
