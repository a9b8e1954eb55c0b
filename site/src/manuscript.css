blockquote { max-width: 38rem; padding: 0; border: 0; color: inherit; font-style: italic }
