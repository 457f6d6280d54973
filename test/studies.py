"""Studies for the scripts to open, in the form of the page's own files."""


def span(start, end, label=0):
    return {"from": start, "to": end, "label": label}


def finished(spans):
    return {"marks": {"spans": spans}, "is_finished": True}


def study(title, people, labels, passages, marked, **rest_of_plan):
    """`marked` has the spans for each (person, passage) that's finished. The meeting isn't open."""
    plan = {
        "title": title,
        "labels": [{"name": name, "guideline": ""} for name in labels],
        "people": people,
        "passages": passages,
    }
    sheets = [[place, finished(spans)] for place, spans in marked.items()]
    return {"round": {"plan": plan | rest_of_plan, "sheets": sheets}, "minutes": None}
