id,start,minutes,room,therapist,client,status
1,9:00,45,1,Ben,Mr Okafor,done
2,10:00,60,2,Ana,Mrs Lee,started
3,10:30,45,1,Ben,Ms Varga,started 10:35
4,11:00,30,3,Carla,Mr Diaz,arrived
5,11:15,60,2,Ana,Dr Shah,
6,13:00,90,1,Ben,Mrs Novak,
