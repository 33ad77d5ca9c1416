# List every package with its version, as pip freeze does, those that your own packages need included.
# files: legacy/email_conditions.py legacy/email_html.py legacy/email_styles.py
