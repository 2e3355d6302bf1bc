{"id": 1, "author": "observatory", "text": "Totality in ten minutes. Tell us what you see from where you are!"}
{"id": 2, "parent": 1, "author": "marco", "text": "Clouds. Eleven hours of driving, for clouds."}
{"id": 3, "parent": 2, "author": "dee", "text": "Should have gone south like the forecast said."}
{"id": 4, "parent": 3, "author": "marco", "text": "The forecast said north until Tuesday!"}
{"id": 5, "parent": 4, "author": "dee", "text": "Nobody trusts a five-day cloud forecast."}
{"id": 6, "parent": 2, "author": "sam", "text": "Same here. Even so it goes dark, and that's worth the drive."}
{"id": 7, "parent": 5, "author": "kit", "text": "The European model had it right all week."}
{"id": 8, "parent": 7, "author": "dee", "text": "It had it right once, by accident."}
{"id": 9, "parent": 8, "author": "kit", "text": "Twice."}
{"id": 10, "parent": 9, "author": "marco", "text": "Can we not do this under my post"}
{"id": 11, "parent": 1, "author": "ana", "text": "Every gap in the leaves is throwing a tiny crescent on the pavement. There are hundreds of them, all facing the same way."}
{"id": 12, "parent": 10, "author": "kit", "text": "No."}
{"id": 13, "parent": 12, "author": "dee", "text": "Agreed, for once."}
{"id": 14, "parent": 1, "author": "yuki", "text": "The hens just walked into the coop by themselves."}
{"id": 15, "parent": 11, "author": "prof_okafor", "text": "Each gap is a pinhole camera. They're always there, but on other days the images are round, so nobody notices them."}
{"id": 17, "parent": 16, "author": "lee", "text": "Thank you, that's the filter I have."}
{"id": 16, "parent": 1, "author": "nurse_jo", "text": "Keep your glasses on until the last bead of light has gone. Look for ISO 12312-2 on the arm."}
{"id": 18, "parent": 13, "author": "spam4u", "text": "Cheap telescopes, click here"}
{"type": "delete", "id": 18}
{"id": 19, "parent": 14, "author": "ana", "text": "Do they come out again afterward?"}
{"type": "edit", "id": 2, "text": "Clouds. Eleven hours of driving, for clouds. Update: there's a gap coming!"}
{"id": 20, "parent": 15, "author": "ana", "text": "I've just tried it with a colander and the whole street has come to look."}
{"id": 21, "parent": 99, "author": "ravi", "text": "That photo is from 2017."}
{"id": 22, "parent": 19, "author": "yuki", "text": "The rooster is crowing as if it were his idea."}
{"id": 23, "parent": 6, "author": "marco", "text": "We saw it. Forty seconds, through the gap. I take it all back."}
{"id": 24, "parent": 23, "author": "dee", "text": "All right, north was fine."}
