{
  "title": "Ms R. Alder v Secretary of State (a made-up appeal)",
  "lines_per_page": 12,
  "argument": [
    "Ms Alder appeals against the decision at {decision}, which gave her no points for moving around ({decision:2}).",
    "She told the department that she has to stop after about 20 metres ({claim-form:2}). The assessor didn't watch her walk, but assumed that she could manage 200 metres ({assessment:2}).",
    "Her daughter describes the same difficulty, and two falls ({statement:1-2}). So does her GP, who has treated her for nine years ({gp-letter:2}).",
    "The tribunal is asked to allow the appeal."
  ],
  "documents": [
    {
      "id": "decision",
      "title": "Decision refusing the benefit",
      "kind": "letter",
      "date": "2026-09-14",
      "essential": true,
      "text": [
        "Dear Ms Alder,\n\nWe have looked at your claim, and can't award you the benefit.",
        "Moving around: 0 points. We decided that you can stand and then move more than 200 metres."
      ],
      "stand_in": { "seconds": 0.6 }
    },
    {
      "id": "claim-form",
      "title": "Claim form",
      "kind": "form",
      "date": "2026-06-02",
      "essential": true,
      "text": [
        "Name: R. Alder\nCondition: arthritis in both knees",
        "How far can you walk? About 20 metres with my stick, and then I have to sit down.",
        "I declare that this is correct.\nSigned: R. Alder"
      ],
      "stand_in": { "seconds": 0.3, "crashes": 1 }
    },
    {
      "id": "assessment",
      "title": "Report of the telephone assessment",
      "kind": "form",
      "date": "2026-08-20",
      "essential": false,
      "text": [
        "The assessment was by telephone, and took 25 minutes.",
        "She shops weekly, so it is likely that she can walk 200 metres."
      ],
      "stand_in": { "seconds": 0.1 }
    },
    {
      "id": "gp-letter",
      "title": "Letter from Dr Okafor",
      "kind": "letter",
      "date": "2026-11-03",
      "essential": false,
      "text": [
        "To the tribunal:\n\nMs Alder has been my patient for nine years.",
        "In my opinion she can't walk more than 20 metres without severe pain."
      ],
      "stand_in": { "ending": "hangs" }
    },
    {
      "id": "statement",
      "title": "Statement of Ms Alder's daughter",
      "kind": "statement",
      "essential": false,
      "text": [
        "I do my mother's weekly shop. She waits in the car, as she can't reach the door.",
        "She fell in March, and again in July, both times on her own path."
      ],
      "stand_in": { "seconds": 0.4 }
    }
  ]
}
