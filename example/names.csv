old,new
한빛,누리
한빛 회관,누리홀
운영위원회,주민운영단
별관,타워3
공방,청년HUB
