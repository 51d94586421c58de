{"college":{"branches":[{"code":"CSE","name":"CSE"},{"code":"ME","name":"ME"}],"reserved":["SC"],"counts":{"numbers":[[{"branch":"CSE","category":"Open"},1],[{"branch":"ME","category":"Open"},1],[{"branch":"ME","category":"SC"},1]]},"conversion_order":["SC"],"conversion_depth":0},"candidates":[{"id":1,"name":"A","rank":1,"categories":[],"choices":["CSE","ME"],"held":{"branch":"CSE","category":"Open"},"decision":"float"},{"id":2,"name":"B","rank":2,"categories":[],"choices":["CSE","ME"],"held":{"branch":"ME","category":"Open"},"decision":"float"},{"id":3,"name":"C","rank":3,"categories":["SC"],"choices":["CSE","ME"],"held":{"branch":"ME","category":"SC"},"decision":"float"},{"id":4,"name":"D","rank":4,"categories":[],"choices":["CSE","ME"],"decision":"float"},{"id":5,"name":"E","rank":5,"categories":["SC"],"choices":["CSE","ME"],"decision":"float"}],"rounds":[{"college":{"branches":[{"code":"CSE","name":"CSE"},{"code":"ME","name":"ME"}],"reserved":["SC"],"counts":{"numbers":[[{"branch":"CSE","category":"Open"},1],[{"branch":"ME","category":"Open"},1],[{"branch":"ME","category":"SC"},1]]},"conversion_order":["SC"],"conversion_depth":0},"counts":{"numbers":[[{"branch":"CSE","category":"Open"},1],[{"branch":"ME","category":"Open"},1],[{"branch":"ME","category":"SC"},1]]},"list":[{"candidate":{"id":1,"name":"A","rank":1,"categories":[],"choices":["CSE","ME"],"decision":"float"},"place":{"branch":"CSE","category":"Open"}},{"candidate":{"id":2,"name":"B","rank":2,"categories":[],"choices":["CSE","ME"],"decision":"float"},"place":{"branch":"ME","category":"Open"}},{"candidate":{"id":3,"name":"C","rank":3,"categories":["SC"],"choices":["CSE","ME"],"decision":"float"},"place":{"branch":"ME","category":"SC"}},{"candidate":{"id":4,"name":"D","rank":4,"categories":[],"choices":["CSE","ME"],"decision":"float"}},{"candidate":{"id":5,"name":"E","rank":5,"categories":["SC"],"choices":["CSE","ME"],"decision":"float"}}]}],"next_id":6}