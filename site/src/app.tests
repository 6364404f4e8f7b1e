import test_tabs { css, open_tab }

with test_tabs

test "everyone in a scene is drawn" { expect open_tab("/").count(css(".sitter")) == 40 }
