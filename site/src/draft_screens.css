form, hgroup { max-width: 52rem; margin-inline: auto }
