# Swap the Bruised Tomato

A game in a web page, written in Stet. SPEC.md has the idea.
