"""Reads a message as a client that obeys conditions such as <!--[if mso]> does.

A condition's part runs from its opening to its ending. The client shows the part if it meets the condition, and
otherwise skips it. Text that looks like an opening or an ending is only a mention if it's inside a token, such as a
comment or a tag, or in raw text.
"""
import re
from enum import Enum, auto

import email_html
from email_html import FLAGS, TOKEN, read_token

# An opening that lacks its "]>" has to name a client, and have no words after its "]".
#
# `condition` has to be just the text that condition_in cuts out in src/outlook.stet, since the verdicts are listed
# by that text. It runs from "[if" to the next "]" or "<!", or else to the end of the message.
OPENING = re.compile(
    r"""<!(?:--)?\[if (?= (?P<condition>(?:(?!<!)[^\]])*) )
    (?: [^\]>]*\]\s*> | (?=[^\]>]*\b(?:mso|ie|vml)) (?![^\]>]*\][^\w<>]*\w) [^>]*>? )""",
    FLAGS,
)
ENDING = re.compile(r"<!\[endif[^>]*>? | <!-- (?:\s*<!(?:--)?)? \[endif [^\w>]* -->", FLAGS)
MENTIONED_ENDING = re.compile(r"<!(?:--)?\[endif[^>]*>?", FLAGS)


def read(html, is_quirks, verdicts):
    """Returns the elements in the order that they open.

    For a client that obeys conditions, `verdicts` says whether it meets each one. For others, it's empty.
    """
    return email_html.read(html, is_quirks, ObeyingReader(verdicts).read_next if verdicts else read_token)


class ObeyingReader:
    """Takes one client through one message."""

    def __init__(self, verdicts):
        self.verdicts = verdicts
        # Where the parts begin that are known to have no real ending. This spares each a search to the message's end.
        self.parts_lacking_endings = set()

    def read_next(self, tree, html, at):
        """Reads an opening that the client meets, a whole part that it skips, or else a token. Returns its end."""
        if opening := OPENING.match(html, at):
            return opening.end() if self.verdicts[opening["condition"]] else self.skip_part(tree, html, opening)
        return read_token(tree, html, at)

    def skip_part(self, tree, html, opening):
        """Returns the part's end: its real ending, or else a mentioned one, or else the end of the message.

        Its ending may only seem to be a mention, as it does after a <textarea> that the part leaves open.
        """
        if opening.end() not in self.parts_lacking_endings:
            end, still_open = find_ending(tree, html, opening, counts_mentions=False)
            if not still_open:
                return end
            self.parts_lacking_endings.update(still_open)
        end, _ = find_ending(tree, html, opening, counts_mentions=True)
        return end


class Boundary(Enum):
    OPENING = auto()
    ENDING = auto()
    MENTIONED_ENDING = auto()


def find_ending(tree, html, opening, counts_mentions):
    """Returns the end of the ending that matches an opening, and an empty list.

    If none matches, it returns the end of the message, and where each part begins that's still open there.
    """
    still_open = []
    for boundary, end in find_boundaries(SkippedTree(tree), html, opening.start()):
        if boundary is Boundary.OPENING:
            still_open.append(end)
        elif boundary is Boundary.ENDING or counts_mentions:
            still_open.pop()
        if not still_open:
            return end, []
    return len(html), still_open


def find_boundaries(tree, html, at):
    """Yields each boundary from `at` on, with where it ends."""
    comment_end = at  # Where other clients end the comment that an opening began.
    while at < len(html):
        if opening := OPENING.match(html, at):
            if comment_end <= at:
                comment_end = TOKEN.match(html, at).end()
            yield Boundary.OPENING, (end := opening.end())
        elif ending := ENDING.match(html, at):
            yield Boundary.ENDING, (end := ending.end())
        else:
            end = read_token(tree, html, at)
            for mention in MENTIONED_ENDING.finditer(html, at, end):
                if mention.end() == comment_end:  # Nothing that the comment leaves open can outlast it.
                    yield Boundary.ENDING, (end := mention.end())
                    break
                yield Boundary.MENTIONED_ENDING, mention.end()
        at = end


class SkippedTree(email_html.Tree):
    """Takes the tokens that a client skips, only to tell which tags open raw text. In SVG, none does."""

    def __init__(self, shown):
        super().__init__(shown.is_quirks)
        if shown.is_in_foreign():
            self.start_tag("svg", {}, has_slash=False)

    def check_tag(self, tag, is_end):
        pass

    def check_names(self, element):
        pass
