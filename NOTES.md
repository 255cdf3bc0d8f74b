# Notes

## Open questions about the spec
- **Should a line that's off the indent step be moved?** Without knowing the language, a move could
  put it in another block. So it's reported and left where it is.
- **What are "the project's settings"?** Taken to be its .editorconfig files.
- **How is a verbatim region marked?** From `wsfix:off` to `wsfix:on`.

## Rules that must always hold
1. Only whitespace ever changes.
2. A second run changes nothing.
3. What I marked as verbatim stays as it is, byte for byte.
4. When the evidence for two indent styles is tied, I'm told, and my indentation is left alone.
5. The edits equal those of a plain line-by-line version.
6. No file is written unless I ask for that, and a crash leaves each one either old or fixed.
