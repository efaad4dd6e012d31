"""Prints invented returns, a line each. The argument is how many."""
import datetime
import json
import random
import sys


def invent(count):
    rng = random.Random(2)
    now = datetime.datetime.now(datetime.timezone.utc)
    for number in range(1, count + 1):
        features = ["form:1040"]
        features += [f"form:{name}" for name in "ABCDE" if rng.random() < 0.3]
        features.append("region:" + rng.choice(["north", "south", "east", "west"]))
        features.append("edition:" + rng.choice(["27.0", "27.1", "27.2"]))
        deadline = now + datetime.timedelta(hours=rng.randint(24, 240))
        yield {
            "id": f"R-{number}",
            "deadline": deadline.strftime("%Y-%m-%dT%H:%M:%SZ"),
            "features": features,
            "document": f"<return number='{number}'/>",
        }


if __name__ == "__main__":
    for filing in invent(int(sys.argv[1])):
        print(json.dumps(filing))
