"""The saved games that the scripts start from, like Save in site/src/rules/helpers.tests."""
import json


def save(egg_number=1, species="ossea", weather="fair", tests=(), named=None, marked=()):
    """A save's text. The collection is in `marked`, as pairs of a species and its marks."""
    specimen = {"tests": tests, "weather": weather}
    return json.dumps({
        "round": {"species": species, "specimen": specimen, "named": named},
        "egg_number": egg_number,
        "collection": [collected for collected, _ in marked],
        "marks": marked,
    })
