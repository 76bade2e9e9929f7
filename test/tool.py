"""Runs the built program, $PROGRAM, for the scripts in this folder. It isn't a test itself."""
import os
import subprocess


def attempt(*arguments, cores=None, **options):
    """Returns the finished run, whatever its exit code. `options` are subprocess.run's."""
    variables = {**os.environ, "STET_CORES": str(cores)} if cores else None

    # No run takes more than a few seconds, and many would take years if they went wrong.
    command = [os.environ["PROGRAM"], *arguments]
    return subprocess.run(command, env=variables, timeout=120, **options)


def run(*arguments, codes=(0,), **options):
    """The same, but it keeps the text that's printed, and expects one of some exit codes."""
    done = attempt(*arguments, capture_output=True, text=True, **options)
    shown = [word[:200] for word in arguments]
    assert done.returncode in codes, (shown, done.returncode, done.stderr)
    return done


def write_journal(name, articles):
    """Takes a title and some lines for each article."""
    with open(name, "w") as file:
        for title, lines in articles:
            file.writelines(f"{line}\n" for line in [f"[{title}]", *lines])


def index_articles(articles, **options):
    """Saves the index that `search` reads."""
    write_journal("journal", articles)
    return run("index", "journal", "-o", "saved", **options)


def index(lines, **options):
    """The same, for one article."""
    return index_articles([("Title", lines)], **options)


def search(query, *flags, **options):
    return run("search", "saved", query, *flags, **options)
