#!/usr/bin/env python3
"""Runs the built program, $PROGRAM, on small inputs whose shape could make it very slow."""
from program import shorten_blocks, shorten_sheet

SECONDS = 30  # Each takes a few.


def many(pattern, count):
    return "".join(pattern.replace("N", str(number)) for number in range(count))


SHAPES = {
    "one selector, overridden again and again": (many("p{top:Npx}", 3000), "<p>"),
    "identical rules": (many(".cN{top:0;left:0}", 3000), many("<p class=cN>", 3000)),
    "selectors that pick nothing": (many(".cN{top:0}.dN{top:1px}", 1000), "<p>"),
    "one rule with many properties": ("p{" + many("--vN:0;", 3000) + "}", "<p>"),
    "a block for each rule": (many(".cN{top:0}@media all{.cN{top:Npx}}", 1000), many("<p class=cN>", 1000)),
    "one rule with many selectors and properties": (many(".cN,", 3000) + "p{" + many("--vN:0;", 3000) + "}", "<p>"),
    "rules that pass many others outside the language": (many(".cN{top:0}.cN:hover{color:red}", 3000), "<p>"),
    "end tags that were all forgotten": (many(".cN p{top:Npx}", 300), many("<div class=cN><p>Hi</p>", 4000)),
    "parts whose endings all look like mentions": (
        "p{top:0}", many("<!--[if !mso]><!--><p>Hi</p><!-- End N <![endif]--><p>Hi</p>", 3000)
    ),
}

for name, (sheet, message) in SHAPES.items():
    print(name, flush=True)
    shorten_sheet(sheet, [message], timeout=SECONDS)

CONDITIONS = "<!--[if mso]><b></b><![endif]--><!--[if gte mso 15]><i></i><![endif]--><!--[if IE]><br><![endif]-->"
BLOCK = "<style>.cN { top: 0 }</style>\n"
EMBEDDED_SHAPES = {
    "many blocks in a long message with several readings": [
        many(BLOCK, 30) + CONDITIONS + many("<div class=cN><p>Hello</p></div>\n", 2000)
    ],
    "many blocks that are left": ["<style data-keep></style>\n" * 20000],
    "many messages": [many(BLOCK, 2) + "<p class=c1>"] * 1000,
}

for name, messages in EMBEDDED_SHAPES.items():
    print(name, flush=True)
    shorten_blocks(messages, timeout=SECONDS)
